// The authorizations, filed so that those with a say about a block are quick to find.
import ./blocks { Block, holding }
import ./routes { Announcement, Authorization }
import ./times { Times, in_force }

pub type Registry { by_block: Map<Block, List<Authorization>> }

pub fn Registry.new(authorizations: [Authorization]) -> Registry {
  Registry { by_block: authorizations.group_by(each => each.block) }
}

// Returns the authorizations for just this block.
pub fn Registry.filed_under(self, block: Block) -> [Authorization] {
  if @by_block.get(block) is some(filed) { filed } else { [] }
}

// Returns the authorizations for this block or a broader one.
pub fn Registry.covering(self, block: Block) -> List<Authorization> { holding(@by_block, block) }

// What the registry says of one route.
pub data Backing { permits: List<Authorization>, valid: Times, covered: Times }

pub fn Backing.new(route: Announcement, covering: [Authorization]) -> Backing {
  permits = covering.filter(each => each.permits(route))
  Backing { valid: in_force(permits), covered: in_force(covering), permits }
}

pub fn Backing.conflicts(self) -> Times { @covered.without(@valid) }
