// Makes codes from the format's description, with none of the page's checks.
import codec
import crc

pub fn forged(contents: [u8], version: Str = "1") -> Text {
  body = version + codec.base64_url(contents)
  "{body}.{Int(crc.crc32(0, body)).hex(8)}"
}

// This was sent by the first version that had links. Never change it: it has to open for good.
pub const hexagon_code = "1WzEyLFswLDQsNiwxMF0sWzIsOF0sIkhleCAmIDxiPuWFrTwvYj4gIzE"
  + "_IiwiSGFsZiBhIHR1cm4sIDEwMCUg8J-MuSJd.333ca975"

// A notch twice, notch 13, five pegs, thirteen pegs, none hidden and four hidden.
pub const impossible_pegs: List<Text> = [
  `[12,[0,4,6,10],[2,4],"A",""]`,
  `[12,[0,4,6,10],[2,12],"A",""]`,
  `[12,[0,4,6,10],[2],"A",""]`,
  `[30,[0,1,2,3,4,5,6,7,8,9,10],[11,12],"A",""]`,
  `[12,[0,2,4,6,8,10],[],"A",""]`,
  `[12,[0,10],[2,4,6,8],"A",""]`,
]
