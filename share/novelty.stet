// What a species earns, by the largest branch that it was the first to reach.
import ./latin { Rank }

pub table Novelty | points: Int | label: Str {
  new_order       | 100         | "New order"
  new_family      | 30          | "New family"
  new_genus       | 10          | "New genus"
  familiar_genus  | 3           | "Familiar genus"
  repeat          | 0           | "Repeat"
}

// The figures are ours to choose, but their order is the consortium's.
claim Novelty.new_order.points
  > Novelty.new_family.points
  > Novelty.new_genus.points
  > Novelty.familiar_genus.points
  > Novelty.repeat.points

pub table opening(rank: Rank) -> Novelty {
  :order  => :new_order
  :family => :new_family
  :genus  => :new_genus
}

// A species that opens an order opens its family and its genus too.
pub table Novelty.opens(self, rank: Rank) -> Bool {
  :new_order  | _                 => true
  :new_family | :family or :genus => true
  :new_genus  | :genus            => true
  _           | _                 => false
}
