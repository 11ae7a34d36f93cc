import ./fixtures { entered }

fn boats(groups: [Group]) -> Text {
  groups.map(group => group.runs.map(run => "{run.boat}").join(" ")).join(", ")
}

test "names match whatever their capitals and outer spaces, but accents count" {
  names = ["Inês", "Ines", " INÊS\u{a0}", "Ine\u{302}s", "In es"]
  expect boats(by_name(entered(names.map(name => "{name}//9 20")))) == "1 3 4, 2, 5"
}

test "classes are in the order entered, and typing No class doesn't make a second one" {
  classes = by_class(entered(["k1", "", "C1", "K1", "NO CLASS"].map(class => "Ana/{class}/9 20")))
  expect classes.map(it => class_name(it.first())) == ["k1", "No class", "C1"]
  expect boats(classes) == "1 4, 2 5, 3"
}

expect by_class([]).is_empty()

// A name is drawn as the parts that tell it from another, and then each part is spelled some way.
type Part = letter | accented | apostrophe | backtick | space
type Style = Int where 0 <= it <= 2

table spellings(part: Part) -> [Str; 3] {
  :letter     => ["a", "A", "a"]
  :accented   => ["á", "Á", "a\u{301}"]
  :apostrophe => ["'", "‘", "’"]
  :backtick   => ["`", "`", "`"]
  :space      => [" o", "  o", "   O"]
}

fn spelled(parts: [(Part, Style)]) -> Text {
  "O" + parts.map(((part, style)) => Text(spellings(part)[style])).join("")
}

test "names and classes match just if they have the same parts, however those are spelled" (
  ours: List<(Part, Style)>,
  others: List<(Part, Style)>,
) {
  respelled = ours.map(((part, style)) => (part, Style((style + 1) % 3)))
  for theirs in [others, respelled] {
    groups = if ours.map(it => it.0) == theirs.map(it => it.0) { 1 } else { 2 }
    runs = entered([spelled(ours), spelled(theirs)].map(it => "{it}/{it}/9 20"))
    expect by_name(runs).size == groups and by_class(runs).size == groups
  }
}
