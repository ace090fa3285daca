import test_tabs { BrowserTab, css, open_tab, wait }
import ../page_helpers {
  Listener, heard, labels, open_blank, open_example, opus_33a_in_flats, type_at, type_keys,
}
import ../state/speaker { Speaker }

with test_tabs, Speaker = Listener {}

fn partner_names(tab: BrowserTab) -> Text { tab.texts(css(".partners li b")).join(" ") }

fn summary(tab: BrowserTab) -> Text { tab.texts(css(".partners > p")).join("") }

test "Op. 33a is listed with its two partners, and their notes" {
  tab = open_tab("/")
  expect tab.is_visible("2 forms fit with") and partner_names(tab) == "I3 R10"
  expect tab.texts(css("cite")) == ["Schoenberg, Piano Piece Op. 33a"]
  expect summary(tab).ends_with("This row is combinatorial by inversion.")
  expect tab.texts(css(".chosen .notes span")).join(" ") == opus_33a_in_flats
  expect tab.texts(css("li .notes span")).join(" ")
    == "E♭ A♭ D♭ D E G C B♭ G♭ F B A E D A♭ G E♭ D♭ G♭ A B C F B♭"
}

test "a row of two whole-tone scales has 24 partners" {
  tab = open_blank()
  type_keys(tab, "0 2 4 6 8 10 1 3 5 7 9")
  expect tab.is_visible("24 forms fit with") and summary(tab).contains("all-combinatorial")
  expect partner_names(tab).starts_with("P1 P3 P5 P7 P9 P11 I1 I3")
}

test "a plain row fits only its retrograde" {
  tab = open_blank()
  type_keys(tab, "0 1 2 3 5 6 4 7 8 9 10")
  expect tab.is_visible("1 form fits with") and partner_names(tab) == "R0"
  expect tab.count(css("cite")) == 0
  expect summary(tab).ends_with("its own retrograde.")
}

test "the list goes while the row has a clash, or isn't finished" {
  tab = open_tab("/")
  type_at(tab, 5, 5, "C")
  expect tab.count(css(".partners")) == 0 and tab.is_visible("1 row fits")
  tab.click("Clear this C")
  expect partner_names(tab) == "I3 R10"
}

test "any form can be matched, from the list or from the grid's edge" {
  tab = open_tab("/")
  tab.type("Form to match", "P0")
  expect partner_names(tab) == "I5 R0"
  tab.click("Hear RI3")
  expect partner_names(tab) == "I3 R10" and tab.texts(css(".chosen b")) == ["RI3"]
  open_example(tab, "Berg, Lyric Suite")
  expect tab.texts(css(".chosen b")) == ["P5"]
}

test "the grid outlines the first halves of the pair that's picked" {
  tab = open_tab("/")
  expect tab.attribute(css(".loop.upper"), "transform") == "translate(0 0) rotate(0 0.5 0.5)"
  expect tab.attribute(css(".loop.lower"), "transform") == "translate(7 0) rotate(90 0.5 0.5)"
  tab.click("Show P10 with R10")
  expect tab.attribute(css(".loop.lower"), "transform") == "translate(11 0) rotate(180 0.5 0.5)"
  expect tab.attribute(css(".loop.lower rect"), "width") == "5.96"
}

test "forms can be numbered from the top row" {
  tab = open_tab("/")
  tab.type("Numbering", "P0 is the top row")
  expect partner_names(tab) == "I5 R0" and tab.texts(css(".chosen b")) == ["P0"]
}

test "a pair is played together, at the tempo, with a breath between its halves" {
  tab = open_tab("/")
  tab.type("Tempo", "60")
  tab.click("Play P10 with I3")
  wait(1500ms)
  expect labels(tab, ".sounding") == ["row 1, column 2: F, typed", "row 2, column 8: A♭, deduced"]
  expect tab.texts(css(".notes .sounding")) == ["F", "A♭"]
  expect tab.texts(css(".dial .sounding")) == ["F", "A♭"]
  wait(5s)
  expect heard() == [466, 156, 349, 208, 262, 139, 494, 147, 440, 165, 370, 196]
  wait(7s)
  expect heard().size == 24 and tab.is_visible("Play P10 with I3")
}

test "the staves and the dial show the pair that's picked" {
  tab = open_tab("/")
  expect tab.texts(css(".dial .upper text")) == ["C", "F", "G♭", "A", "B♭", "B"]
  expect tab.texts(css(".dial .lower text")) == ["D♭", "D", "E♭", "E", "G", "A♭"]
  expect (tab.attribute(css(".dial .upper polygon"), "points") else "").contains("-40.0 20.0,34.6 ")
  expect tab.texts(css(".score .upper text")).join("") == "♭♮♭♭♭♮♭♮♮"

  // B♭ is on the treble's middle line, and middle C has a ledger line. E♭ is in the bass's third
  // space.
  expect tab.count(css(".score .upper [transform='translate(62 16)']")) == 1
  expect tab.count(css(".score .upper [transform='translate(126 40)'] .rule")) == 1
  expect tab.count(css(".score .lower [transform='translate(62 12)'] .flat")) == 1
  tab.click("Show P10 with R10")
  expect tab.count(css(".score .lower [transform='translate(62 12)'] .flat")) == 0
}

test "a partner that's played alone sounds from middle C, as any form does" {
  tab = open_tab("/")
  tab.click("Play I3")
  wait(5s)
  expect heard() == [311, 415, 277, 294, 330, 392, 262, 466, 370, 349, 494, 440]
}
