import calls { ExportCall }
import codec
import test_tabs { css }
import server/scenarios
import ../share/key_text
import ./account { joined }
import ./beetles
import ./helpers { refusal, start_testing_now, trial_with_key, volunteer_in }
import ./main { play }
import ./stages
import ./trials

with scenarios

pub fn tiny_gif() -> List<u8> {
  codec.from_base64("R0lGODlhAQABAIAAAAAAAP///yH5BAEAAAAALAAAAAABAAEAAAIBRAA7")
    else panic("that's base64")
}

pub fn new_figure(
  id: Str,
  number: Int,
  caption: Str,
  bytes: [u8] = tiny_gif(),
  file_name: Str = "leg.gif",
) -> ExportCall<()> {
  picture: calls.Upload<5_000_000> = calls.Upload {
    client_file_name: file_name,
    client_content_type: "image/gif",
    bytes,
  }

  Server.figures.add(id, number, caption, picture)
}

test "a figure has to be a picture, with a number of its own" {
  play(() => {
    ann = joined("ann")
    id = trial_with_key(ann)
    expect refusal(ann, new_figure(id, 1, "Leg", "<script>"))
      == "Choose a PNG, JPEG, GIF or WebP picture."
    ann.send(new_figure(id, 1, "Leg"))
    expect refusal(ann, new_figure(id, 1, "Claw")) == "There's already a figure 1."
  })
}

test "a picture can have 5 MB, and no more" {
  play(() => {
    ann = joined("ann")
    id = trial_with_key(ann)
    var bytes = tiny_gif()
    bytes.grow_by(5_000_000 - bytes.size, 0)
    ann.send(new_figure(id, 1, "Leg", bytes))
    bytes.push(0)
    expect refusal(ann, new_figure(id, 2, "Claw", bytes)) == "That file is too large."
  })
}

test "figures are shown with the key, freeze with it, and are copied to its next draft" {
  play(() => {
    ann = joined("ann")
    id = trial_with_key(ann)
    bo = volunteer_in(ann, id, "bo")
    ann.send(new_figure(id, 1, "Leg"))
    removal = Server.figures.remove(id, Seen.of(ann.send(Server.figures.list(id))[0]))
    expect bo.get("/figures/{id}/1").status() == 403
    expect refusal(bo, new_figure(id, 2, "Claw")) == "Only the key's author can do that."
    expect refusal(bo, removal) == "Only the key's author can do that."

    ann.send(Server.beetles.add(id, 11, "A"))
    start_testing_now(ann, id)
    expect bo.get("/figures/{id}/1").status() == 200
    expect joined("mal").get("/figures/{id}/1").status() == 404
    frozen = "The key is frozen, since testing has started."
    expect refusal(ann, new_figure(id, 2, "Claw")) == frozen and refusal(ann, removal) == frozen

    ann.send(Server.stages.close(id))
    next_id = ann.send(Server.trials.revise(id))
    expect ann.get("/figures/{next_id}/1").status() == 200
    ann.send(Server.trials.delete(Seen.of(ann.send(Server.trials.one(next_id)))))
    expect bo.get("/figures/{id}/1").status() == 200
  })
}

test "an author adds figures, and a volunteer sees each beside the lead that mentions it"
    with test_tabs {
  play(() => {
    ann = joined("ann")
    id = trial_with_key(
      ann,
      key_text.parse("1a. Toothed (Fig. 2) ... A\n1b. Plain (Figs 3, 4) ... B"),
    )
    desk = ann.open_tab("/trials/{id}/key")
    desk.add_file("claw.gif", "image/gif", tiny_gif())
    for caption in ["Spare", "Toothed claw", "Plain claw"] {
      desk.type("Picture", "claw.gif")
      desk.type("Caption (optional)", caption)
      desk.click("Add figure")
    }

    desk.click("Remove Fig. 1")
    desk.click("Remove")
    expect desk.texts(css("figcaption")) == ["Fig. 2 Toothed claw", "Fig. 3 Plain claw"]

    ann.send(Server.beetles.add(id, 11, "A"))
    start_testing_now(ann, id)
    tab = volunteer_in(ann, id, "bo").open_tab("/trials/{id}/identify/11")
    expect tab.texts(css(".lead:first-child figcaption")) == ["Fig. 2 Toothed claw"]
    address = "/figures/{id}/3?picture={ann.send(Server.figures.list(id))[1].picture_hash}"
    expect tab.attribute(css(".lead:last-child img"), "src") == address
    expect ann.get(address).bytes() == tiny_gif()

    // The keys that choose a lead do nothing while a figure is enlarged.
    tab.click("Enlarge Fig. 3")
    tab.press("a")
    tab.click("Close")
    expect tab.is_visible("Question 1: which fits your beetle?")
  })
}

test "a volunteer isn't sent the name of a figure's file" {
  play(() => {
    ann = joined("ann")
    id = trial_with_key(ann)
    ann.send(new_figure(id, 1, "Leg", file_name: "No11-Amara-aenea.gif"))
    ann.send(Server.beetles.add(id, 11, "A"))
    start_testing_now(ann, id)
    picture = volunteer_in(ann, id, "bo").get("/figures/{id}/1")
    expect picture.bytes() == tiny_gif() and not picture.header_text.contains("Amara")
    expect picture.header("content-disposition").contains("figure-1.gif")
  })
}

// The same picture as `tiny_gif`, in another color.
fn tinted_gif(red: u8) -> List<u8> {
  var bytes = tiny_gif()
  bytes[13] = red
  bytes
}

test "an author who replaces a figure is shown the new picture" with test_tabs {
  play(() => {
    ann = joined("ann")
    id = trial_with_key(ann)
    ann.send(new_figure(id, 1, ""))
    tab = ann.open_tab("/trials/{id}/key")
    old_address = tab.attribute(css("figure img"), "src")
    tab.click("Remove Fig. 1")
    tab.click("Remove")
    tab.add_file("claw.gif", "image/gif", tinted_gif(200))
    tab.type("Picture", "claw.gif")
    tab.click("Add figure")

    // Until a page is reloaded, a browser reuses a picture that it has shown, without asking.
    expect tab.texts(css("figcaption b")) == ["Fig. 1"]
    expect tab.attribute(css("figure img"), "src") != old_address
  })
}

test "a screen that shows an old figure can't remove one that differs in any way" {
  (caption, bytes) = (each("Leg", "Claw"), each(tiny_gif(), tinted_gif(200)))
  play(() => {
    ann = joined("ann")
    id = trial_with_key(ann)
    ann.send(new_figure(id, 1, "Leg"))
    shown = ann.send(Server.figures.list(id))
    removal = Server.figures.remove(id, Seen.of(shown[0]))
    ann.send(removal)
    ann.send(new_figure(id, 1, caption, bytes))

    // A page only redraws a figure if this list has changed.
    is_same = caption == "Leg" and bytes == tiny_gif()
    expect (ann.send(Server.figures.list(id)) == shown) == is_same
    expect (refusal(ann, removal) == "allowed") == is_same
  })
}
