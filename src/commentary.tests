import ./game { Fate, Fruit, Kind }

fn told(kind: Kind, fate: Fate) -> Text {
  on_outcome(Outcome { fruit: Fruit { kind, column: 0, height: 0 }, fate })
}

test told {
  :rotten, :caught   => "Caught the rotten fruit, -200!"
  :cherry, :caught   => "Caught the cherries, +100."
  :apple, :caught    => "Caught the apple, +200."
  :golden, :snatched => "A bird ate the golden fruit!"
  :rotten, :snatched => "A bird ate the rotten fruit."
  :apple, :fell      => "The apple hit the ground!"
  :rotten, :fell     => "The rotten fruit hit the ground."
}
