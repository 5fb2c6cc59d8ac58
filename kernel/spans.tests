import random
import ./core { Memory }
import ./pool { count_slots }

// The plain version keeps each span's parent, and follows those to find a cut.
type PlainSpan { span: Id<Span>?, outer: Int?, inner_count: Int = 0, was_cut: Bool = false }

fn is_below_a_cut(model: [PlainSpan], start: Int) -> Bool {
  model[start].was_cut or (model[start].outer is some(outer) and is_below_a_cut(model, outer))
}

fn remove_if_empty(edit spans: Spans, edit model: List<PlainSpan>, at: Int) {
  if model[at].inner_count > 0 { return }
  spans.remove(model[at].span.take() else return)
  if model[at].outer is some(outer) { model[outer].inner_count -= 1 }
}

// A small reach makes deep trees, and a large one makes wide ones.
test "a span is cut just when it's inside one that was cut" (seed: u32, reach: u8) {
  var rng = random.new(seed), spans = Spans.new()
  var model: List<PlainSpan> = [PlainSpan { span: spans.add(none), outer: none }]
  for _ in 0..6 {
    for _ in 0..200 {
      recent = model.size - 1 - rng.below(min(model.size, 1 + Int(reach)))
      outer = if model[recent].span is none or is_below_a_cut(model, recent) { 0 } else { recent }
      model.push(PlainSpan { span: spans.add(model[outer].span), outer })
      model[outer].inner_count += 1
    }

    for _ in 0..100 {
      remove_if_empty(edit spans, edit model, rng.between(1, model.size - 1))
    }

    for _ in 0..3 {
      edit victim = model[rng.between(1, model.size - 1)]
      spans.cut(victim.span else continue)
      victim.was_cut = true
    }

    for at, plain in model {
      if plain.span is some(span) { expect spans.is_cut(span) == is_below_a_cut(model, at) }
    }
  }

  for at in reverse 0..model.size { remove_if_empty(edit spans, edit model, at) }
  expect is_empty(spans)
}

test "removing a span leaves those inside it in the ones around it" (seed: u32) {
  var rng = random.new(seed), spans = Spans.new(), chain = List<Id<Span>>()
  for _ in 0..300 { chain.push(spans.add(chain.last())) }

  // The chain is cut from this depth inward.
  var cut_depth = chain.size
  while chain.size > 0 {
    at = rng.below(chain.size)
    if rng.below(40) == 0 {
      spans.cut(chain[at])
      cut_depth = min(cut_depth, at)
    } else {
      spans.remove(chain.remove(at))
      if at < cut_depth { cut_depth -= 1 }
    }

    for depth, span in chain { expect spans.is_cut(span) == (depth >= cut_depth) }
  }

  expect is_empty(spans)
}

test "cutting the middle of a long chain cuts just its inner half, in a short B-tree" {
  var spans = Spans.new(), chain = List<Id<Span>>()
  for _ in 0..20_000 { chain.push(spans.add(chain.last())) }
  other_object = spans.add(none)
  spans.cut(chain[10_000])

  for depth, span in chain { expect spans.is_cut(span) == (depth >= 10_000) }
  expect not spans.is_cut(other_object)

  var height = 0, link = spans.link(:opening(chain[19_999]))
  while link.parent is some(block) {
    height += 1
    link = spans.link(:block(block))
  }

  expect height <= 5
}

pub fn is_empty(spans: Spans) -> Bool { spans.spans.size == 0 and spans.blocks.size == 0 }

pub fn measure(spans: Spans, edit memory: Memory) {
  memory.spans = count_slots(spans.spans) + count_slots(spans.blocks)
}
