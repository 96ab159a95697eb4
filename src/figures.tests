import calls { ExportCall }
import codec
import server/scenarios
import ./account { joined }
import ./beetles
import ./helpers { refusal, start_testing_now, trial_with_key, volunteer_in }
import ./main { play }
import ./stages
import ./trials

with scenarios

pub fn tiny_gif() -> List<u8> {
  codec.from_base64("R0lGODlhAQABAIAAAAAAAP///yH5BAEAAAAALAAAAAABAAEAAAIBRAA7")
    else panic("that's base64")
}

pub fn new_figure(id: Str, number: Int, caption: Str, bytes: [u8] = tiny_gif()) -> ExportCall<()> {
  picture: calls.Upload<5_000_000> = calls.Upload {
    client_file_name: "leg.gif",
    client_content_type: "image/gif",
    bytes,
  }

  Server.figures.add(id, number, caption, picture)
}

test "a figure has to be a picture, with a number of its own" {
  play(() => {
    ann = joined("ann")
    id = trial_with_key(ann)
    expect refusal(ann, new_figure(id, 1, "Leg", "<script>"))
      == "Choose a PNG, JPEG, GIF or WebP picture."
    ann.send(new_figure(id, 1, "Leg"))
    expect refusal(ann, new_figure(id, 1, "Claw")) == "There's already a figure 1."
  })
}

test "figures are shown with the key, freeze with it, and are copied to its next draft" {
  play(() => {
    ann = joined("ann")
    id = trial_with_key(ann)
    bo = volunteer_in(ann, id, "bo")
    ann.send(new_figure(id, 1, "Leg"))
    removal = Server.figures.remove(id, Seen.of(ListedFigure { number: 1, caption: "Leg" }))
    expect bo.get("/figures/{id}/1").status() == 403
    expect refusal(bo, new_figure(id, 2, "Claw")) == "Only the key's author can do that."
    expect refusal(bo, removal) == "Only the key's author can do that."

    ann.send(Server.beetles.add(id, 11, "A"))
    start_testing_now(ann, id)
    expect bo.get("/figures/{id}/1").status() == 200
    expect joined("mal").get("/figures/{id}/1").status() == 404
    frozen = "The key is frozen, since testing has started."
    expect refusal(ann, new_figure(id, 2, "Claw")) == frozen and refusal(ann, removal) == frozen

    ann.send(Server.stages.close(id))
    next_id = ann.send(Server.trials.revise(id))
    expect ann.get("/figures/{next_id}/1").status() == 200
    ann.send(Server.trials.delete(Seen.of(ann.send(Server.trials.one(next_id)))))
    expect bo.get("/figures/{id}/1").status() == 200
  })
}
