// The key's numbered pictures. They're part of the key, and freeze with it.
import calls { Seen }
import server/backend { After, Request, Tx, User }
import server/backend_uploads { SavedFile }
import server/http
import ./access
import ./state { Caption, Figure, FigureNumber, State, database }

// A number can be used again for another picture, so `picture_hash` says which one this is.
pub data ListedFigure { key number: Int, caption: Text, picture_hash: Text }

fn describe(number: Int, figure: Figure) -> ListedFigure {
  ListedFigure { number, caption: figure.caption, picture_hash: figure.file.file.sha256 }
}

export query list(user: User, db: State, id: Text) -> List<ListedFigure> {
  _ = access.trial(db, user, id, :see_key)
  db.figures.all().under(id).to_list().map((((_, number), figure)) => describe(number, figure))
}

export mutation add(
  _user: User,
  id: Text,
  number: FigureNumber,
  caption: Caption,
  picture: calls.Upload<5_000_000>,
) -> After<NewFigure, ()> {
  After(NewFigure { id, number, caption, picture })
}

data NewFigure {
  id: Text,
  number: FigureNumber,
  caption: Caption,
  picture: calls.Upload<5_000_000>,
}

NewFigure is backend_uploads.Change {
  fn save(self, user: User, edit db: State, edit _tx: Tx, file: SavedFile) {
    _ = access.trial(db, user, @id, :edit_key)
    if not file.is_picture() {
      fail calls.invalid("Choose a PNG, JPEG, GIF or WebP picture.", field: "picture")
    }

    if db.figures.has((@id, @number)) {
      fail calls.invalid("There's already a figure {@number}.", field: "number")
    }

    db.figures.insert((@id, @number), Figure { caption: @caption, file })
  }
}

export mutation remove(user: User, edit db: State, id: Text, seen: Seen<ListedFigure>) {
  _ = access.trial(db, user, id, :edit_key)
  number = seen.value.number
  figure = db.figures.get((id, number)) else fail calls.not_found("There's no figure {number}.")
  seen.check_unchanged(describe(number, figure))
  db.figures.remove((id, number))
}

pub fn send(
  caller: http.SignedIn<Text>,
  edit out: http.Stream,
  request: Request,
  id: Str,
  number: Int,
) {
  folder = database.upload_folder()
  backend_uploads.send(request, caller, database.state(), folder, edit out, (db, user) => {
    _ = access.trial(db, user, id, :see_key)
    file = db.figures.get((id, number))?.file else fail calls.not_found()

    // The author's own name for the file may say which beetle it shows, and its species.
    SavedFile { ..file, name: "figure-{number}.{file.media_type.replace("image/", "")}" }
  })
}
