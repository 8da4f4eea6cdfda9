import sim
import tasks

fn tag_for(address: u32) -> Tag { Tag { address, group: 0, written_at: 0, predicted_life: 1 } }

// Two blocks of two pages, with "old" in the first page.
fn used_flash() -> Flash {
  var flash = Flash.new(2, 2, 3)
  flash.program(0, tag_for(7), "old")
  flash
}

test "a copy survives the erasing of its original, and both count as writes" {
  var flash = used_flash()
  flash.copy_back(0, 2, tag_for(8))
  flash.erase(0)
  flash.program(0, tag_for(9), "new")
  expect flash.read(0) == "new".bytes and flash.tag(0).address == 9
  expect flash.read(2) == "old".bytes and flash.tag(2).address == 8
  expect flash.writes == 3 and flash.erases == 1
}

type Misuse = program_twice | skip_a_page | read_erased | copy_erased

fn attempt(misuse: Misuse) {
  var flash = used_flash()
  match misuse {
    :program_twice => flash.program(0, tag_for(1), "new")
    :skip_a_page => flash.program(3, tag_for(1), "new")
    :read_erased => {
      flash.erase(0)
      _ = flash.read(0)
    }
    :copy_erased => {
      flash.erase(0)
      flash.copy_back(0, 2, tag_for(7))
    }
  }
}

test "the chip panics if one of its rules is broken" {
  misuse = each(Misuse.all)
  sim.allow_panics(1)
  expect tasks.isolated(() => attempt(misuse)) fails tasks.StopReport { .. }
}
