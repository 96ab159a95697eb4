// Showing a key's figures, and adding one.
import calls
import icons { Icon }
import extra/zoomable { Zoomable }
import widgets/dialog
import ../../src/figures { ListedFigure }
import ./layout { Field, IconButton }

// The figures at the end of the key. While it's a draft, its author adds and removes them here.
pub view Plates(id: Str, all_figures: [ListedFigure], is_draft: Bool) {
  if is_draft or not all_figures.is_empty() {
    <section>
      <hgroup>
        <h2>"Figures"</h2>
        if is_draft {
          <p>"When a lead mentions one, as in “(Fig. 2)”, volunteers see it beside that lead."</p>
        }
      </hgroup>
      <Gallery id={id} shown={all_figures} may_remove={is_draft}/>
      if is_draft {
        <NewFigureForm id={id} next_number={(all_figures.last()?.number else 0) + 1}/>
      }
    </section>
  }
}

pub view Gallery(id: Str, shown: [ListedFigure], may_remove: Bool = false) {
  if not shown.is_empty() {
    <div class="gallery">
      for figure in shown {
        <Figure id={id} figure={figure} may_remove={may_remove}/>
      }
    </div>
  }
}

view Figure(id: Str, figure: ListedFigure, may_remove: Bool) {
  live decision = calls.deciding_on(figure)
  live name = "Fig. {figure.number}"

  // A browser reuses a picture that the page has shown, so a new one needs a new address.
  live address: Url = "/figures/{id}/{figure.number}?picture={figure.picture_hash}"
  var is_enlarged = false

  action remove() {
    skip if running

    if await dialog.confirm("Remove {@name}?", accept: "Remove", is_destructive: true) {
      await Server.figures.remove(id, @decision.seen)
    }
  }

  <figure>
    <button class="plain" aria-label="Enlarge {@name}" on.click={@is_enlarged = true}>
      <img src={@address} alt={figure.caption} loading="lazy"/>
    </button>
    <figcaption>
      <span><b>{@name}</b> " {figure.caption}"</span>
      if may_remove {
        <IconButton label="Remove {@name}" on.click={remove()}>
          <Icon name={icons.trash_2}/>
        </IconButton>
      }
    </figcaption>
    if @is_enlarged {
      <dialog.Dialog class="enlarged" aria-label={@name} on.close={@is_enlarged = false}>
        <div class="row">
          <h2>"{@name} {figure.caption}"</h2>
          <button class="end" on.click={@is_enlarged = false}>"Close"</button>
        </div>
        <div class="frame">
          <Zoomable label={@name} fills>
            <img src={@address} alt={figure.caption}/>
          </Zoomable>
        </div>
      </dialog.Dialog>
    }
  </figure>
}

view NewFigureForm(id: Str, next_number: Int) {
  // allow(unchecked-edit): the number is only a suggestion, and one that's taken is refused.
  <form
    class="card new-figure"
    on.submit={
      await Server.figures.add(id, form)
      form.reset()
    }
  >
    <Field label="Figure number" name="number" inputmode="numeric" value="{next_number}" required/>
    <Field
      label="Picture"
      name="picture"
      type="file"
      accept="image/png,image/jpeg,image/gif,image/webp"
      required
    />
    <Field label="Caption (optional)" name="caption"/>
    <button>"Add figure"</button>
    <p class="muted">
      "Volunteers get the picture with its metadata, so first remove any that names a beetle or says where you live."
    </p>
  </form>
}
