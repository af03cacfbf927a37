// Gathers positions by a number that each one has, such as its group, its layer or its chain.

// Returns a list for each label from 0 up to `count`, of the positions that have that label.
internal fn positions_by_label(labels: [Size], count: Size) -> List<List<Size>> {
  proved require every label in labels { label < count }
  claim result.size == count and are_buckets(result, labels, labels.size)

  var buckets = List.filled(count, List<Size>())
  for position, label in labels { buckets[label].push(position) }

  buckets
}

// The buckets hold just the positions before `end`, each under its label, in ascending order.
pub spec fn are_buckets(buckets: [List<Size>], labels: [Size], end: Int) -> Bool {
  end <= labels.size
    and (every position in 0..end {
      labels[position] < buckets.size and buckets[labels[position]].has(position)
    })
    and every label, bucket in buckets {
      every j in 0..bucket.size {
        bucket[j] < end and labels[bucket[j]] == label and every i in 0..j { bucket[i] < bucket[j] }
      }
    }
}

// Each number from 0 up to `count` is in exactly one place in the lists, and nothing else is.
pub spec fn is_partition(lists: [List<Size>], count: Int) -> Bool {
  (every list in lists {
    every number in list { number < count }
  })
    and (every number in 0..count {
      any list in lists { list.has(number) }
    })
    and (every list in lists { list.all_distinct(number => number) })
    and every j in 0..lists.size {
      every i in 0..j {
        every number in lists[i] { not lists[j].has(number) }
      }
    }
}
