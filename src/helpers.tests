// Short ways to write regions and blocks in tests. Regions are counted from one.
import ./blocks { Block }
import ./genome { Region }

pub fn region(text: Str) -> Region { Region.read(text) else panic("not a region") }

pub fn block(source: Str, target: Str, is_flipped: Bool = false, score: Int = 1) -> Block {
  Block { source: region(source), target: region(target), is_flipped, score }
}
