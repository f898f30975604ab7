// The book lives only in this browser, so a backup file is how it's kept safe or moved.
import browser
import icons { Icon }
import json
import router
import uploads
import widgets/dialog
import widgets/toasts
import ../office
import ../rules/book { Book }
import ../shelf

pub view Backup() {
  <section>
    <h2>"Keeping the book safe"</h2>
    if office.is_sample {
      <p class="muted">"The sample is kept apart from your own book, which has backups."</p>
      <div class="row"><button on.click={reset_sample()}>"Reset the sample"</button></div>
    } else {
      <p class="muted">
        "Your book is saved in this browser and nowhere else, so download a backup after each pay day. One can be restored only if it has every statement that's been paid here."
      </p>
      <div class="row">
        <button on.click={download()}><Icon name={icons.download}/>"Download a backup"</button>
        <RestoreButton/>
        <SampleButton/>
      </div>
    }
  </section>
}

pub view RestoreButton() {
  <uploads.FileButton
    accept=".json"
    multiple={false}
    on.files={for file in value { restore(file) }}
  >
    <Icon name={icons.upload}/>"Restore a backup"
  </uploads.FileButton>
}

pub view SampleButton() {
  fn open() {
    office.open_sample(true)
    router.push("/")
  }

  <button on.click={open()}>"Look at the sample"</button>
}

fn download() {
  Files.download(File([json.encode(office.book)], "commission-book-{office.today}.json"))
}

action restore(file: File) {
  skip if running

  text = await Files.read_text(file)
  backup = json.try_decode<Book>(text else "") else return office.report(:not_a_backup)
  is_restored = if office.is_damaged {
    await replace_damaged_book(backup)
  } else {
    await replace_open_book(backup)
  }

  if is_restored { toasts.show("Backup restored.", kind: :success) }
}

fn replace_open_book(backup: Book) -> Bool {
  shown = copy office.book
  if not await confirm_restore(backup, "this book, which has {contents(shown)}") { return false }
  await office.attempt(:question(:whole_book(shown)), book => book.restore(backup, office.today))
}

fn replace_damaged_book(take backup: Book) -> Bool {
  shown = copy shelf.stored
  replaced = "the book that can't be read, which may have later paid statements. A copy of that is downloaded first"
  if not await confirm_restore(backup, replaced) { return false }
  await shelf.recover(shown, backup, office.today) catch refusal {
    office.report(refusal)
    return false
  }

  true
}

fn confirm_restore(backup: Book, replaced: Str) -> Bool {
  detail = "It has {contents(backup)}. It replaces {replaced}."
  await dialog.confirm("Restore this backup?", detail, accept: "Restore", is_destructive: true)
}

fn contents(book: Book) -> Text {
  "{book.register.sales.size.with_noun("sale", "sales")} and {book.paid.size.with_noun("paid month", "paid months")}"
}

action reset_sample() {
  skip if running

  if await dialog.confirm("Reset the sample?", "Your own book isn't touched.", accept: "Reset") {
    office.reset_sample()
  }
}
