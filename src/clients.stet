import ./figures { Figures }
import ./money { max_entered }

// A tag is a fact that decides which schemes a client may use, such as "resident". It's kept as its
// position among those that the schemes file declares.
pub type Tag = Size

pub data Client {
  name: Text,
  tags: List<Tag> = [],
  present_scheme: Size? = none,  // its position in the schemes file
  figures: Figures,
} where can_double(figures)

fn can_double(figures: Figures) -> Bool {
  figures.turnover <= max_entered
    and figures.cost_of_goods <= max_entered
    and figures.deductions.all(claimed => claimed <= max_entered)
}
