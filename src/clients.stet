import ./figures { Figures }
import ./money { max_entered }

// Tags are facts that decide which schemes a client may use, such as "resident".
pub data Client { name: Text, tags: List<Text> = [], figures: Figures } where can_double(figures)

fn can_double(figures: Figures) -> Bool {
  figures.turnover <= max_entered
    and figures.cost_of_goods <= max_entered
    and figures.deductions.all(claimed => claimed <= max_entered)
}
