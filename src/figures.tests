import calls { ExportCall }
import codec
import test_tabs { BrowserTab, css }
import unicode
import server/scenarios { TestClient, wait }
import ../share/key_text
import ./account { joined }
import ./beetles
import ./helpers { refusal, start_testing_now, trial_with_key, volunteer_in }
import ./main { play }
import ./stages
import ./trials

with scenarios

pub fn tiny_gif() -> List<u8> {
  codec.from_base64("R0lGODlhAQABAIAAAAAAAP///yH5BAEAAAAALAAAAAABAAEAAAIBRAA7")
    else panic("that's base64")
}

pub fn new_figure(
  id: Str,
  number: Int,
  caption: Str,
  bytes: [u8] = tiny_gif(),
  file_name: Str = "leg.gif",
) -> ExportCall<()> {
  picture: calls.Upload<5_000_000> = calls.Upload {
    client_file_name: file_name,
    client_content_type: "image/gif",
    bytes,
  }

  Server.figures.add(id, number, caption, picture)
}

test "a figure has to be a picture, with a number of its own" {
  play(() => {
    ann = joined("ann")
    id = trial_with_key(ann)
    expect refusal(ann, new_figure(id, 1, "Leg", "<script>"))
      == "Choose a PNG, JPEG, GIF or WebP picture."
    ann.send(new_figure(id, 1, "Leg"))
    expect refusal(ann, new_figure(id, 1, "Claw")) == "There's already a figure 1."
  })
}

test "a picture can have 5 MB, and no more" {
  play(() => {
    ann = joined("ann")
    id = trial_with_key(ann)
    var bytes = tiny_gif()
    bytes.grow_by(5_000_000 - bytes.size, 0)
    ann.send(new_figure(id, 1, "Leg", bytes))
    bytes.push(0)
    expect refusal(ann, new_figure(id, 2, "Claw", bytes)) == "That file is too large."
  })
}

test "figures are shown with the key, freeze with it, and are copied to its next draft" {
  play(() => {
    ann = joined("ann")
    id = trial_with_key(ann)
    bo = volunteer_in(ann, id, "bo")
    ann.send(new_figure(id, 1, "Leg"))
    removal = Server.figures.remove(id, Seen.of(ann.send(Server.figures.list(id))[0]))
    expect bo.get("/figures/{id}/1").status() == 403
    expect refusal(bo, new_figure(id, 2, "Claw")) == "Only the key's author can do that."
    expect refusal(bo, removal) == "Only the key's author can do that."

    ann.send(Server.beetles.add(id, 11, "A"))
    start_testing_now(ann, id)
    expect bo.get("/figures/{id}/1").status() == 200
    expect joined("mal").get("/figures/{id}/1").status() == 404
    frozen = "The key is frozen, since testing has started."
    expect refusal(ann, new_figure(id, 2, "Claw")) == frozen and refusal(ann, removal) == frozen

    ann.send(Server.stages.close(id))
    next_id = ann.send(Server.trials.revise(id))
    expect ann.get("/figures/{next_id}/1").status() == 200
    ann.send(Server.trials.delete(Seen.of(ann.send(Server.trials.one(next_id)))))
    expect bo.get("/figures/{id}/1").status() == 200
  })
}

test "an author adds figures, and a volunteer sees each beside the lead that mentions it"
    with test_tabs {
  play(() => {
    ann = joined("ann")
    id = trial_with_key(
      ann,
      key_text.parse("1a. Toothed (Fig. 2) ... A\n1b. Plain (Figs 3, 4) ... B"),
    )
    desk = ann.open_tab("/trials/{id}/key")
    desk.add_file("claw.gif", "image/gif", tiny_gif())
    for caption in ["Spare", "Toothed claw", "Plain claw"] {
      desk.type("Picture", "claw.gif")
      desk.type("Caption (optional)", caption)
      desk.click("Add figure")
    }

    desk.click("Remove Fig. 1")
    desk.click("Remove")
    expect desk.texts(css("figcaption")) == ["Fig. 2 Toothed claw", "Fig. 3 Plain claw"]

    ann.send(Server.beetles.add(id, 11, "A"))
    start_testing_now(ann, id)
    tab = volunteer_in(ann, id, "bo").open_tab("/trials/{id}/identify/11")
    expect tab.texts(css(".lead:first-child figcaption")) == ["Fig. 2 Toothed claw"]
    address = "/figures/{id}/3?picture={ann.send(Server.figures.list(id))[1].picture_hash}"
    expect tab.attribute(css(".lead:last-child img"), "src") == address
    expect ann.get(address).bytes() == tiny_gif()

    // The keys that choose a lead do nothing while a figure is enlarged.
    tab.click("Enlarge Fig. 3")
    tab.press("a")
    tab.click("Close")
    expect tab.is_visible("Question 1: which fits your beetle?")
  })
}

test "a volunteer isn't sent the name of a figure's file" {
  play(() => {
    ann = joined("ann")
    id = trial_with_key(ann)
    ann.send(new_figure(id, 1, "Leg", file_name: "No11-Amara-aenea.gif"))
    ann.send(Server.beetles.add(id, 11, "A"))
    start_testing_now(ann, id)
    picture = volunteer_in(ann, id, "bo").get("/figures/{id}/1")
    expect picture.bytes() == tiny_gif() and not picture.header_text.contains("Amara")
    expect picture.header("content-disposition").contains("figure-1.gif")
  })
}

// The same picture as `tiny_gif`, in another color.
fn tinted_gif(red: u8) -> List<u8> {
  var bytes = tiny_gif()
  bytes[13] = red
  bytes
}

test "an author who replaces a figure is shown the new picture" with test_tabs {
  play(() => {
    ann = joined("ann")
    id = trial_with_key(ann)
    ann.send(new_figure(id, 1, ""))
    tab = ann.open_tab("/trials/{id}/key")
    old_address = tab.attribute(css("figure img"), "src")
    tab.click("Remove Fig. 1")
    tab.click("Remove")
    tab.add_file("claw.gif", "image/gif", tinted_gif(200))
    tab.type("Picture", "claw.gif")
    tab.click("Add figure")

    // Until a page is reloaded, a browser reuses a picture that it has shown, without asking.
    expect tab.texts(css("figcaption b")) == ["Fig. 1"]
    expect tab.attribute(css("figure img"), "src") != old_address
  })
}

test "a screen that shows an old figure can't remove one that differs in any way" {
  (caption, bytes) = (each("Leg", "Claw"), each(tiny_gif(), tinted_gif(200)))
  play(() => {
    ann = joined("ann")
    id = trial_with_key(ann)
    ann.send(new_figure(id, 1, "Leg"))
    shown = ann.send(Server.figures.list(id))
    removal = Server.figures.remove(id, Seen.of(shown[0]))
    ann.send(removal)
    ann.send(new_figure(id, 1, caption, bytes))

    // A page only redraws a figure if this list has changed.
    is_same = caption == "Leg" and bytes == tiny_gif()
    expect (ann.send(Server.figures.list(id)) == shown) == is_same
    expect (refusal(ann, removal) == "allowed") == is_same
  })
}

// Each wording, and the figures that go with it in a key that has figures 1 to 5, 11 and 12.
const wordings: List<(Text, List<Int>)> = [
  ("Body as in Figs 1 and 2, 3–4 mm long", [1, 2]),
  ("Body as in Figs 3 and 4, 1–2 mm long", [3, 4]),
  ("As in Figs 1 and 2, 3 setae on each side", [1, 2]),
  ("As in Figs 4 and 5, 1.2-3 mm long", [4, 5]),
  ("As in Figs 1, 2 and 4, with dense hairs", [1, 2, 4]),
  ("As in Figs 1, 3. 4 spots on each side", [1, 3]),
  ("Small (Fig. 2, 3 mm long)", [2]),
  ("Small (Fig. 2, 3mm)", [2]),
  ("Toothed (Fig. 3), 4 mm long", [3]),
  ("Figs 2a, 5 & 1; 3 spots", [1, 2, 5]),
  ("Figs 1, 2 show the claw", [1]),
  ("Oval (Figs 1 – 3)", [1, 2, 3]),
  ("Oval (Figs 1 to 3)", [1, 2, 3]),
  ("Oval (Fig. 2, 3)", [2, 3]),
  ("Oval (Fig. 2–4)", [2, 3, 4]),
  ("Oval (Figs 11–2)", [11, 12]),
  ("Oval (Figs 5–3)", [5]),
  ("Oval (Figures 1–2, 4a-c)", [1, 2, 4]),
  ("Oval (Figs 2, 9)", [2]),
  ("On figwort, with 3 spots", []),
]

// A draft whose leads have these wordings, from 1a on. Each lead b but the last goes on.
fn illustrated_draft(author: TestClient, leads: [Text], numbers: [Int]) -> Text {
  lines = List.filled_by(leads.size, i => {
    target = if i % 2 == 1 and i + 1 < leads.size { "{i / 2 + 2}" } else { "Amara {i}" }
    "{i / 2 + 1}. {leads[i]} → {target}\n"
  })

  id = trial_with_key(author, key_text.parse(lines.join("")))
  for number in numbers { author.send(new_figure(id, number, "")) }
  author.send(Server.beetles.add(id, 1, "Amara 0"))
  id
}

// The figures that the key's screen names under each lead, from 1a on.
fn named_in_draft(tab: BrowserTab) -> List<List<Int>> {
  List.filled_by(tab.count(css(".lead")), i => {
    lead = ".questions > li:nth-child({i / 2 + 1}) .lead:nth-child({i % 2 + 1})"
    numbers_in(tab.texts(css("{lead} .cited")))
  })
}

// Starts testing, and returns the figures that a volunteer sees beside each lead, from 1a on.
fn seen_by_volunteer(author: TestClient, id: Str) -> List<List<Int>> {
  start_testing_now(author, id)
  tab = volunteer_in(author, id, "bo").open_tab("/trials/{id}/identify/1")
  var seen = List<List<Int>>()
  while tab.count(css(".choices")) > 0 {
    for place in [1, 2] {
      seen.push(numbers_in(tab.texts(css(".lead:nth-child({place}) figcaption b"))))
    }

    tab.press("b")
  }

  seen
}

fn numbers_in(texts: [Text]) -> List<Int> {
  texts.flat_map(
    text => unicode.split_where(text, c => not c.is_digit()).filter_map(it => it.to_int())
  )
}

test "a lead shows the figures that it cites, and takes no measurement for one" with test_tabs {
  play(() => {
    ann = joined("ann")
    id = illustrated_draft(ann, wordings.map(it => it.0), [1, 2, 3, 4, 5, 11, 12])
    desk = ann.open_tab("/trials/{id}/key")
    expect named_in_draft(desk) == wordings.map(it => it.1)
    expect desk.texts(css(".cited"))[5..7]
      == ["Volunteers will see Figs 1, 3", "Volunteers will see Fig. 2"]
    expect seen_by_volunteer(ann, id) == wordings.map(it => it.1)
  })
}

type Cited = Int where 0 <= it < wordings.size
type Numbers = List<Small> where it.size <= 6
type Small = Int where 1 <= it <= 6

test "volunteers see the figures that the draft named as it froze" (
  leads: (Cited, Cited, Cited, Cited),
  first: Numbers,
  toggled: Numbers,
) with test_tabs {
  set_time_limit(5m)
  play(() => {
    ann = joined("ann")
    texts = [leads.0, leads.1, leads.2, leads.3].map(it => wordings[it].0)
    id = illustrated_draft(ann, texts, Set.of(first).into_list())
    desk = ann.open_tab("/trials/{id}/key")

    // Another device adds and removes figures while the key's screen is open.
    for number in toggled {
      if ann.send(Server.figures.list(id)).first_where(it => it.number == number) is some(figure) {
        ann.send(Server.figures.remove(id, Seen.of(figure)))
      } else {
        ann.send(new_figure(id, number, ""))
      }
    }

    wait(15s)
    named = named_in_draft(desk)
    expect seen_by_volunteer(ann, id) == named
  })
}
