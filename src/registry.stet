// The authorizations, filed so that those with a say about a block are quick to find.
import ./blocks { Block, holding }
import ./routes { Authorization }

pub type Registry { pub readonly all: [Authorization], by_block: Map<Block, List<Authorization>> }
  claim every each in @all { @by_block.get(each.block) is some(filed) and filed.has(each) }
  claim every block, filed in @by_block {
    every each in filed { each.block == block and @all.has(each) }
  }

pub fn Registry.new(authorizations: [Authorization]) -> Registry {
  claim result.all == authorizations

  Registry { all: authorizations, by_block: authorizations.group_by(each => each.block) }
}

// Returns the authorizations for just this block.
pub fn Registry.filed_under(self, block: Block) -> [Authorization] {
  claim every each: Authorization { result.has(each) == (@all.has(each) and each.block == block) }

  if @by_block.get(block) is some(filed) { filed } else { [] }
}

pub spec fn are_covering(found: [Authorization], all: [Authorization], block: Block) -> Bool {
  every each: Authorization {
    found.has(each) == (all.has(each) and each.block.contains(block))
  }
}

// Returns the authorizations for this block or a broader one.
pub fn Registry.covering(self, block: Block) -> List<Authorization> {
  claim are_covering(result, @all, block)

  holding(@by_block, block)
}
