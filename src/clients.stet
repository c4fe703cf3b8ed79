import ./figures { Figures }

// Tags are facts that decide which schemes a client may use, such as "resident".
pub data Client { name: Text, tags: List<Text> = [], figures: Figures }
