import ./plain { header }

const nightly = Policy { safety_factor: 165, review_days: 1 }

fn read_text(text: Str, batch_bytes: Size) -> Catalog {
  read(:bytes(copy text.bytes), nightly, batch_bytes + 1)
}

// Each item has as much stock as its number, and a target of 200.
fn file_of(numbers: [u8]) -> Text {
  header + numbers.map(n => "item {n},supplier {n % 7},{n},0,100,0,1,,1,1").join("\n")
}

test "each item is counted, and kept once and in order if it's short, or a repeat is refused" (
  numbers: List<u8>,
  batch_bytes: u8,
) {
  file = file_of(numbers)
  for i, n in numbers {
    if numbers[..i].has(n) {
      expect read_text(file, batch_bytes) fails Invalid {
        message: "item \"item {n}\" is listed more than once",
      }

      return
    }
  }

  catalog = read_text(file, batch_bytes)
  var found = List<(Text, Text, Int)>()
  for b, needs in catalog.needs {
    for i in 0..needs.count() {
      name = catalog.name(b, i).bytes().utf8_lossy()
      supplier = catalog.supplier_name(catalog.supplier(b, i)).bytes().utf8_lossy()
      found.push((name, supplier, needs.at(i).stock))
    }
  }

  expect catalog.item_count == numbers.size
  expect found == numbers.filter(n => n < 200).map(n => ("item {n}", "supplier {n % 7}", Int(n)))
  expect List.filled_by(
    catalog.supplier_count(),
    i => catalog.supplier_name(i).bytes().utf8_lossy(),
  ) == Set.of(found.map(item => copy item.1)).keys().sorted()
}

test "the first mistake is reported by its line, whichever batch it's in" {
  expect read_text(file_of([1, 2, 3]) + "\n\nbad\nworse,still\n", each(0..120)) fails Invalid {
    message: "line 6: expected 10 cells, but found 1",
  }
}

test "a file with only a header has no items" { expect read_text(header, 100).needs.is_empty() }

test "two names that share a key aren't a repeat" {
  (a, b) = ("item 0074105", "item 0960805")
  expect repeats.key_of(hashes.of(a)) == repeats.key_of(hashes.of(b))
  file = header + "{a},Acme,0,0,1,1,1,,1,1\n{b},Acme,0,0,1,1,1,,1,1\n"
  batch_bytes = each(10, 1000)
  _ = read_text(file, batch_bytes)
  expect read_text(file + " {b} ,Acme,0,0,1,1,1,,1,1", batch_bytes) fails Invalid {
    message: "item \"{b}\" is listed more than once",
  }
}

test "cores that take batches in any order find the same items, and the same first mistake" {
  file = file_of([5, 250, 3, 9, 1, 7])
  expected = read_text(file, 1000).needs[0]
  simulate(() => {
    found =
      read_text(file, 20).needs.flat_map(needs => List.filled_by(needs.count(), i => needs.at(i)))
    expect found == List.filled_by(expected.count(), i => expected.at(i))
    expect read_text(file + "\nbad\n" + file + "\nworse", 20) fails Invalid {
      message: "line 8: expected 10 cells, but found 1",
    }
  })
}

test "a long name is a repeat only if all of it is the same" {
  name = "x".repeat(each(63, 64, 200))
  file = header + "{name}a,Acme,0,0,1,1,1,,1,1\n{name}b,Acme,0,0,1,1,1,,1,1\n"
  expect read_text(file, 100).item_count == 2
  expect read_text(file + "{name}a,Acme,9,0,0,0,1,,1,1", 100) fails Invalid {
    message: "item \"{name}a\" is listed more than once",
  }
}

test "a no-break space after a name doesn't hide a repeat" {
  file = header + "Milk,Acme,0,0,1,1,1,,1,1\nMilk\u{a0},Acme,0,0,1,1,1,,1,1\n"
  expect read_text(file, 100) fails Invalid { message: "item \"Milk\" is listed more than once" }
}

test "each short item keeps its own top-up, wherever the batches are cut" {
  file = header + "a,A,0,0,1,0,0,,1,1\nb,A,9,0,2,0,0,,1,1\nc,A,0,0,3,0,0,,1,1\n"
  days = each(0, 7)
  catalog = read(:bytes(copy file.bytes), Policy { ..nightly, top_up_days: days }, each(1..60))
  var found = List<Int>()
  for b, needs in catalog.needs {
    for i in 0..needs.count() { found.push(catalog.cases(b, i, top_ups.last_level)) }
  }

  expect found == [1 + days, 3 + 3 * days]
}
