// A name or a class is the same whichever apostrophe it has, and however many spaces in a row.
import test_tabs { css }
import ./helpers { column, downloaded, open_sheet, standings }

with test_tabs

const spellings = """
  Paddler,Class,Gate 1,Penalty 1,Finish
  Seán O'Brien,K1,,,30.00
  Seán O’Brien,K1,,,31.00
  Mary Ann,K1,,,33.00
  Mary  Ann,K1,,,34.00
  Sean O'Brien,K1,,,40.00
  MaryAnn,K1,,,45.00
  """

const womens_k1 = """
  Paddler,Class,Gate 1,Penalty 1,Finish
  Ana,Women's K1,,,30.00
  Bea,Women’s K1,,,29.00
  """

test "a paddler stands once, and each run keeps its spelling" {
  set_time_limit(120s)
  tab = open_sheet(spellings)
  expect standings(tab) == [
    "K1",
    "1st Seán O'Brien 30.00 (best) 31.00 0.00",
    "2nd Mary Ann 33.00 (best) 34.00 +3.00",
    "3rd Sean O'Brien 40.00 (best) +10.00",
    "4th MaryAnn 45.00 (best) +15.00",
  ]
  tab.click("Closest contest: 2.00 s")
  expect tab.texts(css(".verdict")) == ["2 Seán O’Brien beats 3 Mary Ann by 2.00 s"]
  tab.type("Who races", "Seán O'Brien (K1)")
  expect column(tab, "results", 2) == "1 Seán O'Brien, 2 Seán O’Brien"
  expect downloaded(tab) == spellings
}

test "a class has one table, which is spelled as its first run's is" {
  expect standings(open_sheet(womens_k1))
    == ["Women's K1", "1st Bea 29.00 (best) 0.00", "2nd Ana 30.00 (best) +1.00"]
}

test "the chart knows two spellings for one paddler, and so gives their boats' numbers" {
  tab = open_sheet(spellings)
  for step in ["Compare Seán O'Brien, boat 1", "Compare Seán O’Brien, boat 2"] { tab.click(step) }
  expect tab.texts(css(".legend"))
    == ["↑ Seán O'Brien (boat 1) ahead", "↓ Seán O’Brien (boat 2) ahead"]
}

test "the form suggests a name or a class once, whichever way it's typed" {
  (text, field, typed, offered) = each(
    (spellings, "Paddler's name", "n o‘b", "Seán O'Brien, Sean O'Brien"),
    (spellings, "Paddler's name", "Mary   A", "Mary Ann"),
    (womens_k1.replace("'", "‘"), "Class", "women's", "Women‘s K1"),
  )
  tab = open_sheet(text)
  tab.click("Add a run")
  tab.type(field, typed)
  expect tab.texts(css("[role=option]")).join(", ") == offered
}
