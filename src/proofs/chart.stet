// What the parser keeps true while it fills a chart.

part of chart

spec fn Parser.is_sound(self) -> Bool {
  @chart.is_sound(@grammar, @words, @context)
    and @knows_items()
    and @knows_meetings()
    and @knows_steps()
}

spec fn Parser.knows_items(self) -> Bool {
  every item, id in @item_ids { id < @chart.items.size and @chart.items[id].item == item }
}

spec fn Parser.knows_meetings(self) -> Bool {
  every key, meeting in @meetings {
    (every id in meeting.waiting { @chart.waits_for(@grammar, id, key.0, key.1) })
      and every id in meeting.phrases { @chart.is_phrase_at(id, key.0, key.1) }
  }
}

spec fn Parser.knows_steps(self) -> Bool {
  every key, step in @steps {
    if step is some((_, state)) {
      advances(@grammar, @chart.states, key.0, key.1, key.2, key.3, state)
    }
  }
}

spec fn Chart.is_phrase_at(self, id: Size, place: Size, category: Size) -> Bool {
  id < @items.size and @items[id].item.start == place and @items[id].item.kind == :phrase(category)
}

// Whether it has all the items and states that it had before, under the same numbers.
spec fn Chart.grew_from(self, before: Chart<F>) -> Bool {
  @items.size >= before.items.size
    and (every id in 0..before.items.size { @items[id].item == before.items[id].item })
    and @states.size >= before.states.size
    and every id in 0..before.states.size {
      identical(@states.key_at(id), before.states.key_at(id))
    }
}
