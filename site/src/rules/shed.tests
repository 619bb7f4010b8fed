import ./units { day }

fn names(shed: Shed) -> List<Text> { shed.under_way.map(lot => lot.name) }

test "names are trimmed, counted and compared as a reader would" {
  var shed = Shed("Nếp", Batch {})
  for taken in [" NẾP ", "ne\u{302}\u{301}p"] {
    expect shed.apply(:add(taken, none)) fails Refusal.name_taken
  }

  for unfit in ["", " \u{3000}\u{a0}", "a".repeat(31)] {
    expect shed.apply(:add(unfit, none)) fails Refusal.name_length
    expect shed.apply(:rename(first_id, unfit)) fails Refusal.name_length
  }

  longest = "ข้".repeat(30)
  shed.apply(:add(" {longest} ", none))
  shed.apply(:add("N", none))
  shed.apply(:rename(first_id, "NẾP"))
  expect names(shed) == ["NẾP", longest, "N"]
}

type Few = Int where 1 <= it <= 9

type Deed =
  | add(name: Few, on_show: Few)
  | rename(id: Few, name: Few)
  | start(id: Few, at: Few)
  | share(on_show: Few, ticked: Few, also_ticked: Few?, at: Few)
  | soak(Few)
  | aim(Few)
  | sow(Few)
  | reopen(Few)
  | delete(Few)

type Fate = growing | sown(turn: Int) | deleted

data Card {
  name: Int,
  target: Int = 100,
  // The minute of each reading, beginning with the start.
  readings: List<Int> = [],
  is_soaked: Bool = false,
  fate: Fate = :growing,
}

fn Card.start(edit self, at: Int) {
  if @readings.is_empty() { @readings.push(at) }
}

fn Card.can_take(self, at: Int) -> Bool {
  @readings.first() is some(start) and start <= at and not @readings.has(at)
}

// A plain model of the list of batches, with a card for each batch that there has ever been.
data Cards { all: List<Card> = [Card { name: 1 }], turn: Int = 0 }

fn Cards.growing(self) -> List<Card> { @all.filter(card => card.fate == :growing) }

fn Cards.past(self) -> List<Card> {
  var past = List<Card>()
  for turn in reverse 0..=@turn { past += @all.filter(card => card.fate == :sown(turn)) }
  past
}

fn Cards.is_growing(self, id: Few) -> Bool { @all.get(id - 1)?.fate == Fate.growing }

fn Cards.is_free(self, name: Int) -> Bool { @growing().all(card => card.name != name) }

// Returns false if it's refused.
fn Cards.record(edit self, deed: Deed) -> Bool {
  @turn += 1
  has_room = @growing().size < 6
  match deed {
    :add(name, on_show) if has_room and @is_free(name) => {
      target = if @is_growing(on_show) {
        @all[on_show - 1].target
      } else {
        @past().first()?.target else 100
      }

      @all.push(Card { name, target })
    }
    :rename(id, name) if @is_growing(id) and (@is_free(name) or @all[id - 1].name == name) =>
      @all[id - 1].name = name
    :start(id, at) if @is_growing(id) => @all[id - 1].start(at)
    :share(on_show, ticked, also_ticked, at) => {
      chosen = Set.of([on_show, ticked, also_ticked else ticked])
      for id in chosen {
        if not @is_growing(id) or not @all[id - 1].can_take(at) { return false }
      }

      for id in chosen { @all[id - 1].readings.push(at) }
    }
    :soak(id) if @is_growing(id) => {
      @all[id - 1].start(0)
      @all[id - 1].is_soaked = true
    }
    :aim(id) if @is_growing(id) => @all[id - 1].target = 10 * id
    :sow(id) if @is_growing(id) and @all[id - 1].is_soaked => @all[id - 1].fate = :sown(@turn)
    :reopen(id)
      if @all.get(id - 1)?.fate is some(:sown(_)) and has_room and @is_free(@all[id - 1].name) =>
        @all[id - 1].fate = :growing
    :delete(id) if id <= @all.size and @all[id - 1].fate != :deleted => @all[id - 1].fate = :deleted
    else => return false
  }

  true
}

fn changes_for(deed: Deed) -> List<Change> {
  match deed {
    :add(name, on_show) => [:add("{name}", on_show)]
    :rename(id, name) => [:rename(id, "{name}")]
    :start(id, at) => [:enter(id, :start(Reading { at, celsius: 20.0 }))]
    :share(on_show, ticked, also_ticked, at) => [
      :measure_together([on_show, ticked, also_ticked else ticked], Reading { at, celsius: 20.0 }),
    ]
    :soak(id) => [
      :enter(id, :start(Reading { at: 0, celsius: 10.0 })),
      :enter(id, :drain(10 * day)),
    ]
    :aim(id) => [:enter(id, :set_targets(Targets { degree_days: 10 * id }))]
    :sow(id) => [:sow(id, 10 * day)]
    :reopen(id) => [:reopen(id)]
    :delete(id) => [:delete(id)]
  }
}

fn Card.summary(self) -> Text {
  "{@name} {@target} {@is_soaked} {@readings.map(at => "{at}").join(",")}"
}

fn summary(lot: Lot) -> Text {
  readings = lot.batch.soak?.readings.all.map(it => "{it.at}").join(",") else ""
  "{lot.name} {lot.batch.targets.degree_days} {lot.batch.is_drained()} {readings}"
}

test "the shed agrees with a plain model" (is_crowded: Bool, deeds: List<Deed>) {
  var shed = Shed("1", Batch {}), cards = Cards {}, opening = List<Deed>()

  // This leaves six under way and two sown, which random deeds would seldom reach.
  if is_crowded {
    for id in 1..=7 {
      if id % 2 == 0 { opening.push(:start(id, id)) }
      opening += [:soak(id), :aim(id), :add(id + 1, id)]
      if id == 2 { opening += [:sow(2), :sow(1)] }
    }
  }

  for deed in opening + deeds {
    var is_accepted = true
    for change in changes_for(deed) {
      shed.apply(change) catch _ { is_accepted = false }
    }

    expect is_accepted == cards.record(deed)
    expect shed.under_way.map(summary) == cards.growing().map(card => card.summary())
    expect shed.past.map(sown => summary(sown.lot)) == cards.past().map(card => card.summary())
  }
}
