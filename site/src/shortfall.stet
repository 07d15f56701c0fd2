// What a comparison group lacks before it counts. Its panel and the next steps both go by this.
import ../../share/scores { smallest_group }
import ../../src/gallery { Comparison, Group }
import ../../src/shelf { WornGlaze }
import ./pot_parts { GlazeNames }

// Which pots a group is of: those from this firing, or those from others that wear just these.
pub type GroupOf = this_firing | glazes(List<WornGlaze>)

// Only for a pot of several glazes. The server proves that it sends a group for each of those.
pub fn alone_group(comparison: Comparison, glaze_id: Str) -> read Group {
  comparison.alone.first_where(it => it.glaze_id == glaze_id)?.group
    else panic("each glaze has a group")
}

// The pots that are waiting on the shelf are rated first. The rest have to be added, which for a
// group of glazes means firing them.
pub data Shortfall { to_rate: Int, to_add: Int }

pub fn Shortfall.of(group: Group) -> Shortfall {
  missing = max(0, smallest_group - Int(group.pots.size))
  to_rate = min(missing, group.waiting.size)
  Shortfall { to_rate, to_add: missing - to_rate }
}

pub fn Shortfall.total(self) -> Int { @to_rate + @to_add }

// Such as "2 pots of Rust alone".
pub view PotsOf(count: Int, group_of: GroupOf) {
  {count.with_noun("pot", "pots")}
  match group_of {
    :this_firing => " from this firing with none of these glazes"
    :glazes(worn) => {
      " of " <GlazeNames glazes={worn}/>
      if worn.size == 1 { " alone" }
    }
  }
}
