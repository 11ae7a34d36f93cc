import ./fixtures { entered }

fn boats(groups: [Group]) -> Text {
  groups.map(group => group.runs.map(run => "{run.boat}").join(" ")).join(", ")
}

test "names match whatever their capitals and outer spaces, but accents count" {
  names = ["Inês", "Ines", " INÊS\u{a0}", "Ine\u{302}s", "In es"]
  expect boats(by_name(entered(names.map(name => "{name}//9 20")))) == "1 3 4, 2, 5"
}

test "classes are in the order entered, and typing No class doesn't make a second one" {
  classes = by_class(entered(["k1", "", "C1", "K1", "NO CLASS"].map(class => "Ana/{class}/9 20")))
  expect classes.map(it => class_name(it.first())) == ["k1", "No class", "C1"]
  expect boats(classes) == "1 4, 2 5, 3"
}

expect by_class([]).is_empty()
