// One box, as staff see it.
import ./allergens { Clash }
import ./wishes { Progress, Wishes }

pub data KitchenBox {
  key number: Int,
  name: Text,
  note: Text,
  ordered_by: Text,
  wishes: Wishes,
  surprises: List<Text>,
  kept_out: List<Text>,
  flagged: Int,
  hold: List<Clash>,  // empty unless it's on hold
  progress: Progress,
}

// What a packer has to have seen of it. A hold may come or go unseen, since the day refuses a held
// box itself, and says why. So may a flavor that's kept out, which doesn't change what's packed.
pub fn KitchenBox.for_packing(self) -> KitchenBox { KitchenBox { ..self, hold: [], kept_out: [] } }
