fn forms_of(spellings: [Str]) -> List<Text> {
  expand(spellings.map(text => Spelling.parse(text) else panic("{text} isn't a spelling")))
}

expect forms_of(["Pen"]).join(",")
  == "pen,p-en,p en,pe-n,pe n,pens,p-ens,p ens,pe-ns,pe ns,pen-s,pen s"

test "however a compound is written, it leads to every other way, and to their plurals" {
  forms = forms_of([each("website", "Web-site", "web  site")])
  expect forms.has(each("website", "web-site", "web site", "websites", "web-sites", "web sites"))
}

test "each joint of a short phrase varies by itself" {
  expect forms_of(["ice cream cone"])
    .has(each("ice-cream cone", "icecream cones", "ice cream-cone"))
}

test "the joints of a long phrase vary together" {
  forms = forms_of(["once-in-a-blue-moon event"])
  expect forms.has(each("once-in-a-blue-moon events", "once in a blue moon event"))
}

expect forms_of(["email address"]).has("e-mail addresses")
expect forms_of(["mother in law"]).has("mothers-in-law")
expect forms_of(["éclair"]).has("é-clair")

test "a form that several spellings lead to is listed once" {
  expect forms_of(["email", "e-mail", "EMAIL"]).count(form => form == "e-mails") == 1
}

test "a spelling needs a word, and can't be over 100 bytes" {
  expect Spelling.parse(each("", " - ", "\u{ad}")) is none
  expect Spelling.parse("a".repeat(100)) is not none
  expect Spelling.parse("a".repeat(101)) is none
}

test "any spelling's first form has the same terms as the spelling itself" (text: Text) {
  spelling = Spelling.parse(text) else return
  expect words.terms(expand([spelling])[0]) == words.terms(text)
}
