// A home for each parcel, and the splits' sizes and the labels' counts that follow from that.
import ../cost { cost_per_excess, distance_weight }
import ../parcels { Parcel, starting_homes }
import ../quotas { Label }

// How many of a group's examples have one label.
pub data Portion { label: Size, count: Size }

// How many examples of one label a split has in the plan, and how many it's meant to have.
data Cell { count: Int = 0, least: Size, most: Size }

fn Cell.cost_with(self, added: Int) -> Int {
  distance = max(max(@least - (@count + added), @count + added - @most), 0)
  distance_weight * distance * distance
}

fn Cell.cost_of_adding(self, added: Int) -> Int { @cost_with(added) - @cost_with(0) }

fn Cell.room(self) -> Int { @most - @count }

// What a move and the sizes count for, beside the labels. The defaults give the plan's real cost.
pub data Prices { moves: F64 = 1.0, sizes: F64 = 1.0 }

pub type LabelPlan {
  pub readonly parcels: [Parcel],
  pub readonly mixes: [List<Portion>],  // for each parcel
  pub readonly homes: List<Size>,       // for each parcel
  pub readonly excess: List<Int>,       // how far each split is above its target
  cells: List<Cell>,                    // a row of splits for each label
}

pub fn LabelPlan.new(
  parcels: [Parcel],
  mixes: [List<Portion>],
  labels: [Label],
  targets: [Size],
) -> LabelPlan {
  var plan = LabelPlan {
    parcels,
    mixes,
    homes: starting_homes(parcels),
    excess: targets.map(target => -target),
    cells: labels.flat_map(label => {
      label.quotas.map(quota => Cell { least: quota.least, most: quota.most })
    }),
  }

  for at, parcel in parcels { plan.count(at, parcel.start, 1) }
  plan
}

fn LabelPlan.cell(self, label: Size, split: Size) -> edit Cell {
  @cells[label * @excess.size + split]
}

// The positions of the parcels that aren't pinned. The others only count toward the cost.
pub fn LabelPlan.movable(self) -> List<Size> {
  List.filled_by(@homes.size, at => Size(at)).filter(at => not @parcels[at].is_pinned)
}

// The label that most of a parcel's examples have.
pub fn LabelPlan.main_label(self, at: Size) -> Size {
  (@mixes[at].max_by(portion => portion.count) else panic("a group has members")).label
}

fn LabelPlan.count(edit self, at: Size, split: Size, sign: Int) {
  @excess[split] += sign * @parcels[at].size
  for portion in @mixes[at] { @cell(portion.label, split).count += sign * portion.count }
}

pub fn LabelPlan.move(edit self, at: Size, to: Size) {
  require not @parcels[at].is_pinned

  @count(at, @homes[at], -1)
  @count(at, to, 1)
  @homes[at] = to
}

pub fn LabelPlan.move_all(edit self, homes: [Size]) {
  for at, home in homes {
    if home != @homes[at] { @move(at, home) }
  }
}

// Fills the splits afresh around the pinned parcels, with the largest first. Each goes where most
// of it is today if there's still room for its labels, and otherwise where they have the most.
pub fn LabelPlan.repack(edit self) {
  var largest_first = @movable()
  largest_first.sort_by_int(at => -@parcels[at].size)
  for at in largest_first { @count(at, @homes[at], -1) }

  for at in largest_first {
    var home = @parcels[at].start
    if @mixes[at].any(portion => portion.count > @cell(portion.label, home).room()) {
      rooms = List.filled_by(@excess.size, split => {
        @mixes[at].sum(portion => portion.count * @cell(portion.label, split).room())
      })

      home = rooms.find_max_by(room => room) else panic("the parcel is in a split")
    }

    @homes[at] = home
    @count(at, home, 1)
  }
}

// Narrows each label's range in each split to one count.
pub fn LabelPlan.aim_at(edit self, counts: [List<Size>]) {
  for label, row in counts {
    for split, count in row {
      edit cell = @cell(label, split)
      (cell.least, cell.most) = (count, count)
    }
  }
}

// Each label's part of the cost.
pub fn LabelPlan.label_costs(self) -> List<Int> {
  @cells.chunks(@excess.size).map(row => row.sum(cell => cell.cost_with(0)))
}

pub fn LabelPlan.label_cost(self) -> Int { @label_costs().sum() }

pub fn LabelPlan.cost(self) -> Int {
  var cost = @label_cost() + @excess.sum(excess => distance_weight * excess * excess)
  for at, home in @homes { cost += @parcels[at].moves_to(home) }
  cost
}

// How one label's part of the cost would change if `count` of its examples went to another split.
pub fn LabelPlan.cost_of_shift(self, label: Size, from: Size, to: Size, count: Int) -> Int {
  @cell(label, from).cost_of_adding(-count) + @cell(label, to).cost_of_adding(count)
}

// How the cost would change if a parcel moved to another split.
pub fn LabelPlan.cost_of_move(self, at: Size, to: Size, prices: Prices = Prices {}) -> F64 {
  (parcel, from) = (@parcels[at], @homes[at])
  labels = @mixes[at].sum(portion => @cost_of_shift(portion.label, from, to, portion.count))
  excess_left_behind = @excess[from] - parcel.size
  sizes = cost_per_excess(parcel.size) * (@excess[to] - excess_left_behind)
  moves = parcel.moves_to(to) - parcel.moves_to(from)
  F64(labels) + prices.sizes * F64(sizes) + prices.moves * F64(moves)
}

// Returns the split where a parcel costs the least, which is its home unless another is cheaper.
// `costs` is room to work in, with an item for each split.
pub fn LabelPlan.cheapest_home(self, at: Size, prices: Prices, edit costs: [F64]) -> Size {
  (parcel, home) = (@parcels[at], @homes[at])

  // Each split's cost is that of adding the parcel to a plan without it, apart from what's the same
  // in them all.
  size_price = prices.sizes * F64(cost_per_excess(parcel.size))
  for split, excess in @excess { costs[split] = size_price * F64(excess) }
  costs[home] -= size_price * F64(parcel.size)
  for share in parcel.shares { costs[share.split] -= prices.moves * F64(share.count) }
  for portion in @mixes[at] {
    for split, cell in @cells[portion.label * costs.size..][..costs.size] {
      without = if split == home { -portion.count } else { 0 }
      costs[split] += F64(cell.cost_with(without + portion.count) - cell.cost_with(without))
    }
  }

  var best = home
  for split, cost in costs {
    if cost < costs[best] { best = split }
  }

  best
}
