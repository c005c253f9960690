// The server of alignment blocks. It counts from one and includes a span's end, as GFF does.
import json { Json }
import ./blocks { Block }
import ./genome { Region, Sequence, Span }
import ./service { Service, ServiceError }

pub data BlockServer { service: Service }

// Which end of a block has to overlap the region that's asked about.
pub type Side = from | to

data Place is Json { sequence: Sequence, start: Int, end: Int }
data Record is Json { from: Place, to: Place, strand: Text, score: Int }

// Returns the blocks from one edition to another that overlap the region on the given side.
pub fn BlockServer.blocks(self, from: Str, to: Str, side: Side, region: Region) -> List<Block> {
  claim if succeeds { Service.list never failed }

  (sequence, first, last) = (region.sequence, region.span.first(), region.span.last())
  records = @service.list<Record>(
    "/blocks?from={from}&to={to}&side={side.name}&sequence={sequence}&start={first}&end={last}"
  )
  blocks = records.map(record => record.block())
  for block in blocks {
    near_end = match side {
      :from => block.source
      :to => block.target
    }

    if not near_end.overlaps(region) {
      fail ServiceError("the block at {near_end} is outside the region that was asked for")
    }
  }

  blocks
}

fn Record.block(self) -> Block {
  (source, target) = (@from.region(), @to.region())
  if source.span.length() != target.span.length() {
    fail ServiceError("the block from {source} to {target} changes length")
  }

  is_flipped = match @strand {
    "+" => false
    "-" => true
    else => fail ServiceError("the strand of the block from {source} isn't + or -")
  }

  Block { source, target, is_flipped, score: @score }
}

fn Place.region(self) -> Region {
  claim if succeeds { result.span.start == @start - 1 and result.span.end == @end }

  span = Span.from_one(@start, @end)
    else fail ServiceError("a block can't run from {@start} to {@end}, counted from 1")
  Region { sequence: @sequence, span }
}

// Each answer so far was just the items of this list that overlap the region that was asked about.
pub spec fn block_server_has(blocks: [Block]) -> Bool {
  every BlockServer.blocks(_, _, _, side, region) returned answer {
    is_block_answer(answer, blocks, side, region)
  }
}

pub spec fn is_block_answer(answer: [Block], blocks: [Block], side: Side, region: Region) -> Bool {
  every block: Block {
    answer.has(block) == (blocks.has(block) and belongs_in_answer(block, side, region))
  }
}

pub spec fn was_ever_sent(block: Block) -> Bool {
  any BlockServer.blocks(_, _, _, _, _) returned answer { answer.has(block) }
}

// The block was in each answer so far that it belongs in.
pub spec fn was_always_sent(block: Block) -> Bool {
  every BlockServer.blocks(_, _, _, side, region) returned answer {
    if belongs_in_answer(block, side, region) { answer.has(block) }
  }
}

pub spec fn belongs_in_answer(block: Block, side: Side, region: Region) -> Bool {
  match side {
    :from => block.source.overlaps(region)
    :to => block.target.overlaps(region)
  }
}
