// What the controls have asked of the world. It's all carried out in the next frame.
import shading { Vec2 }
import ../land/terrain { Brush }

pub type Order =
  | go_to(year: Int)
  | slide_to(year: Int)
  | start_over(seed: Size)
  | touch(Vec2?)
  | found(Vec2)
  | strike(Vec2)
  | paint(brush: Brush, from: Vec2, to: Vec2, goes_on: Bool)
  | begin_exchange
  | call_off_exchange
  | undo

var waiting = List<Order>()

pub fn give(order: Order) { @waiting.push(order) }

// Those that have been given since the last time, from the first.
pub fn collect() -> List<Order> { replace(edit @waiting, []) }
