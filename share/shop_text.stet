// What a shop says about itself.
pub type ShopName = Text
  where not it.is_blank() and it.char_count() <= 40, "Enter a name of up to 40 characters."

pub type Notice = Text where it.char_count() <= 300, "Keep it to 300 characters."
