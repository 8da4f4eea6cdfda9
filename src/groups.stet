// Sorts predicted lives into groups, from the shortest-lived, which is 0, to the longest-lived.
//
// The boundaries follow a histogram of recent predictions, so that each group gets a similar share
// of the pages being written. Copies count too, which draws groups toward the lives that cost most.

import ./count { Count, max_count }
import ./counter { count_one }
import ./flash { Tag }
import ./life { Life, Prediction, lasting, lasting_level, level_of, levels_per_doubling, life_at }

const levels_per_bucket = levels_per_doubling / 2

// The histogram's last bucket, which holds only `lasting`.
const lasting_bucket = lasting_level / levels_per_bucket

type Bucket = Int where 0 <= it <= lasting_bucket
type Histogram = [Size; lasting_bucket + 1]

// The histogram loses an eighth of its counts each time that the boundaries move.
const decay = 8

pub type Groups {
  // The shortest life of each group but the first.
  pub readonly boundaries: List<Life>,
  histogram: Histogram = [0; lasting_bucket + 1],
}
  claim @boundaries.is_sorted() and @boundaries.size < max_count

// Until the first call of `adapt`, only the pages that are expected to last are set apart.
pub fn Groups.new(count: Count) -> Groups { Groups { boundaries: List.filled(count - 1, lasting) } }

// The group that a life selects, for use in claims.
pub spec fn group_among(boundaries: [Life], life: Life) -> Int {
  boundaries.count(boundary => boundary <= life)
}

pub fn Groups.group_for(self, life: Life) -> Size {
  claim result <= @boundaries.size
  claim every at, boundary in @boundaries { (at < result) == (boundary <= life) }
  claim result == group_among(@boundaries, life)

  @boundaries.find_where(boundary => life < boundary) else @boundaries.size
}

// Tags a page that's about to be written or copied, with the group that its prediction selects.
pub fn Groups.assign(edit self, address: u32, written_at: Size, prediction: Prediction) -> Tag {
  claim never panics except [count_one]
  claim result.group == @group_for(result.predicted_life)

  @record(prediction.life)
  Tag {
    address,
    group: u32(@group_for(prediction.life)),
    written_at,
    predicted_life: prediction.life,
    is_life_given: prediction.is_given,
  }
}

// The prediction for a page that's about to be copied: the one that it has, or else a longer one
// of the drive's own.
pub fn Groups.revised_prediction(self, tag: Tag, now: Size) -> Prediction {
  claim result.life >= tag.predicted_life
  claim if now > tag.written_at + tag.predicted_life {
    @group_for(result.life) > tag.group or @group_for(result.life) == @boundaries.size
  }

  prediction = tag.prediction()
  age = now - tag.written_at
  if age <= prediction.life { return prediction }

  // A life that the host gave stands, unless it would keep an overdue page from moving up.
  if prediction.is_given and @group_for(prediction.life) >= @group_after(tag.group) {
    return prediction
  }

  Prediction { life: @extended_life(tag.group, age), is_given: false }
}

// The next longer-lived group, or the same one if it's the last.
fn Groups.group_after(self, group: Size) -> Size { min(group + 1, @boundaries.size) }

// Returns a new prediction for a page in `group` that has outlived its old one. It's expected to
// live as long again, and at least long enough for the next group, or to stay in the last one.
fn Groups.extended_life(self, group: Size, age: Size) -> Life {
  require age >= 1

  claim result > age
  claim @group_for(result) >= min(group + 1, @boundaries.size)

  next_group = @group_after(group)
  if next_group == 0 { 2 * age } else { max(2 * age, @boundaries[next_group - 1]) }
}

// Counts a page that has been written or copied with this prediction.
fn Groups.record(edit self, life: Life) {
  claim never allocates

  count_one(edit @histogram[bucket_of(life)])
}

// Moves the boundaries to suit the recent predictions.
pub fn Groups.adapt(edit self) {
  claim never panics
  claim never allocates

  // While there are enough groups, lives that were counted in different buckets never share one.
  claim every shorter: Life, longer: Life {
    if buckets_used(old @histogram) <= @boundaries.size + 1
        and (old @histogram)[bucket_of(shorter)] > 0
        and (old @histogram)[bucket_of(longer)] > 0
        and bucket_of(shorter) < bucket_of(longer) {
      @boundaries.any(boundary => shorter < boundary <= longer)
    }
  }

  place_boundaries(edit @boundaries, @histogram)
  for edit count in @histogram { count -= count.ceil_div(decay) }
}

pub fn Groups.bytes(self) -> Int { 8 * (@boundaries.size + @histogram.size) }

fn bucket_of(life: Life) -> Bucket { level_of(life) / levels_per_bucket }

// The boundary that ends a group with this bucket.
fn boundary_after(bucket: Bucket) -> Life {
  require bucket < lasting_bucket

  // So a page goes to the group that it was counted in.
  claim every life: Life { (life < result) == (bucket_of(life) <= bucket) }

  // The first bucket ends at a life of 1.5, which `life_at` would round down into the bucket.
  if bucket == 0 { 2 } else { life_at((bucket + 1) * levels_per_bucket) }
}

// Ends each group where it comes nearest to its share of the pages that the groups before it left,
// or sooner if a later group would go unused. A bucket is never split, so pages with one life stay
// together.
fn place_boundaries(edit boundaries: [Life], histogram: Histogram) {
  spec has_enough_groups = buckets_used(histogram) <= boundaries.size + 1

  claim never panics
  claim boundaries.is_sorted()

  // With enough groups, each bucket that's in use ends one.
  claim every bucket in 0..lasting_bucket {
    spec rank = buckets_used(histogram[..bucket])
    if has_enough_groups and histogram[bucket] > 0 and rank < boundaries.size {
      boundaries[rank] == boundary_after(bucket)
    }
  }

  boundaries.fill(lasting)
  var group = 0, in_group = 0, left: Int = histogram.sum()
  for bucket in 0..lasting_bucket {
    invariant left == in_group + histogram[bucket..].sum()

    // Each new boundary is at least as high as those before it, so they stay in order.
    invariant boundaries.is_sorted()
    invariant every at, boundary in boundaries {
      if at < group { bucket_of(boundary - 1) < bucket } else { boundary == lasting }
    }

    invariant if has_enough_groups { group == buckets_used(histogram[..bucket]) }
    invariant every done in 0..bucket {
      spec rank = buckets_used(histogram[..done])
      if has_enough_groups and histogram[done] > 0 {
        rank < group and boundaries[rank] == boundary_after(done)
      }
    }

    if group == boundaries.size { return }
    if histogram[bucket] == 0 { continue }

    in_group += histogram[bucket]
    groups_left = boundaries.size + 1 - group
    later = histogram[bucket + 1..]
    next_pages = later.first_where(pages => pages > 0) else 0
    is_nearest_to_share = in_group + next_pages / 2 >= left / groups_left
    if is_nearest_to_share or later.count(pages => pages > 0) < groups_left {
      boundaries[group] = boundary_after(bucket)
      (group, in_group, left) = (group + 1, 0, left - in_group)
    }
  }
}

spec fn buckets_used(buckets: [Size]) -> Int { buckets.count(pages => pages > 0) }
