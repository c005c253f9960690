// What the block server said about one track, kept so that its answers can be checked.
import ./answers { Answers, Omission }
import ./blocks { Block, Landing }
import ./genome { Region }
import ./service { ServiceError }

// The regions of another edition that were searched, the blocks that lead into the view, those that
// start from around the searched regions, and where the bases that they map land.
pub data Conversion {
  searched: List<Region>,
  into_view: Answers<Block>,
  from_old: Answers<Block>,
  landings: List<Landing>,
}

pub spec fn Conversion.was_sent(self, block: Block) -> Bool {
  (any answer in @into_view.items { answer.has(block) })
    or any answer in @from_old.items { answer.has(block) }
}

// The block is in all of these answers that it belongs in.
pub spec fn Conversion.has_everywhere(self, block: Block) -> Bool {
  @into_view.has_everywhere(block, block.target) and @from_old.has_everywhere(block, block.source)
}

pub fn Conversion.blocks(self) -> List<Block> {
  claim every block: Block { result.has(block) == @was_sent(block) }

  @into_view.items.flat_map(answer => answer) + @from_old.items.flat_map(answer => answer)
}

// Fails if one of these answers lacks a known block that belongs in it.
pub fn Conversion.check_against(self, known: [List<Block>]) {
  claim succeeds == every blocks in known {
    every block in blocks { @has_everywhere(block) }
  }

  omission = @into_view.find_omission(known, block => block.target)
    else @from_old.find_omission(known, block => block.source)
  if omission is some(Omission { item, region }) {
    fail ServiceError(
      "the block server sent the block from {item.source} to {item.target}, but not for {region}"
    )
  }
}
