// A way round the World's private fields, for the helpers in testing/.
import ./rules/stock { Stock }

pub fn change_yard<T>(edit world: World, change: fn(edit Yard, edit Stock) -> T) -> T {
  change(edit world.yard, edit world.works.stock)
}
