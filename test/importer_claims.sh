#!/bin/sh
# Proves a program that relies on this package's claims. That proves them again in the importer's
# project, for its own types and without proofs/found, so a proof that passes here can fail there.
. test/helpers/importing.sh

cat > src/main.stet <<'END'
import local/poset { Comparison, Cover, Poset }

data Frame { width: Int, height: Int }

fn is_within(a: Frame, b: Frame) -> Bool { a.width <= b.width and a.height <= b.height }

fn by_size(a: Frame, b: Frame) -> Comparison { Comparison.of(is_within(a, b), is_within(b, a)) }

fn stack(frames: [Frame]) -> Cover {
  claim never panics except ["deep recursion"]
  claim terminates
  claim succeeds and result.chains.size == result.incomparable.size

  poset.sort(frames, by_size).cover()
}

fn replace_oldest(edit sorted: Poset, edit frames: List<Frame>, frame: Frame) {
  require frames.size == sorted.size(), not frames.is_empty()
  claim never panics except ["deep recursion"]
  claim terminates
  claim frames.size == sorted.size()
  claim if fails { frames == old frames }

  sorted.add(edit frames, [frame], by_size)
  sorted.remove(edit frames, [0])
}

fn restock(edit sorted: Poset, edit frames: List<Frame>, frame: Frame) {
  spec was_sorted = (old sorted).is_sort_of(old frames, by_size)

  require frames.size == sorted.size()
  claim if was_sorted { succeeds and sorted.is_sort_of(frames, by_size) }

  sorted.add(edit frames, [frame], by_size)
}

fn deliver(edit sorted: Poset, edit frames: List<Frame>, edit waiting: List<Frame>) {
  require frames.size == sorted.size()
  claim frames + waiting == old frames + old waiting

  sorted.add_from(edit frames, edit waiting, by_size)
}

fn check(frames: [Frame]) -> Poset {
  claim never panics
  claim succeeds and result.is_sort_of(frames, by_size)

  poset.sort_checked(frames, by_size)
}

fn by_fit(a: Frame, b: Frame) -> Comparison {
  if a == b { :incomparable } else { by_size(a, b) }
}

fn own_size(frame: Frame) -> Frame? { frame }

fn nest(edit frames: List<Frame>, edit waiting: List<Frame>) -> Poset {
  claim succeeds and result.has_answers_of(frames, by_fit)

  var sorted = poset.sort_alike(frames, by_fit, own_size)
  prove sorted.is_sort_by_kind(frames, by_fit, own_size)
  sorted.add_alike_from(edit frames, edit waiting, by_fit, own_size)
  prove sorted.is_sort_by_kind(frames, by_fit, own_size)
  sorted
}

fn work_list(sorted: Poset, first: Size) -> List<Size> {
  require first < sorted.size()
  claim never panics
  claim terminates
  claim result.size == sorted.size() and sorted.is_valid_order(result)

  sorted.order_with_urgent([first])
}

fn main() {
  var frames: List<Frame> = [Frame { width: 2, height: 3 }]
  var sorted = poset.sort(frames, by_size)
  replace_oldest(edit sorted, edit frames, Frame { width: 4, height: 1 })
  restock(edit sorted, edit frames, Frame { width: 4, height: 4 })
  var waiting: List<Frame> = [Frame { width: 4, height: 4 }]
  deliver(edit sorted, edit frames, edit waiting)
  Console.print("{check(frames).order}")
  Console.print("{stack(frames).chains}")
  Console.print("{work_list(sorted, 0)}")
  Console.print("{nest(edit frames, edit waiting).order}")
}
END

stet prove --thorough
