// Why a drive refused a call, and how that prints.

pub type AccessError =
  | no_such_address(Int)
  | wrong_page_size(Size)
  | negative_count(Int)
  | impossible_life(Int)

AccessError is Shown {
  fn text(self) -> Text {
    match self {
      :no_such_address(address) => "address {address} isn't on the drive"
      :wrong_page_size(size) => "a write has to be one whole page, and this one has {size} bytes"
      :negative_count(count) => "a trim can't cover {count} pages"
      :impossible_life(life) => "a page can't have a life of {life}"
    }
  }
}
