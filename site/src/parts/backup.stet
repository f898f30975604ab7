// The book lives only in this browser, so a backup file is how it's kept safe or moved.
import browser
import icons { Icon }
import json
import router
import uploads
import widgets/dialog
import widgets/toasts
import ../office
import ../rules/book { Book }
import ../rules/refusal { Refusal }
import ../shelf

pub view Backup() {
  <section>
    <h2>"Keeping the book safe"</h2>
    if office.is_sample {
      <p class="muted">"The sample is kept apart from your own book, which has backups."</p>
      <div class="row"><button on.click={reset_sample()}>"Reset the sample"</button></div>
    } else {
      <p class="muted">
        "Your book is saved in this browser and nowhere else, so download a backup after each pay day. One can be restored only if it has every statement that's been paid here."
      </p>
      <div class="row">
        <button on.click={download()}><Icon name={icons.download}/>"Download a backup"</button>
        <RestoreButton/>
        <SampleButton/>
      </div>
    }
  </section>
}

pub view RestoreButton() {
  <uploads.FileButton
    accept=".json"
    multiple={false}
    on.files={for file in value { restore(file) }}
  >
    <Icon name={icons.upload}/>"Restore a backup"
  </uploads.FileButton>
}

pub view SampleButton() {
  fn open() {
    office.open_sample(true)
    router.push("/")
  }

  <button on.click={open()}>"Look at the sample"</button>
}

fn download() {
  Files.download(File([json.encode(office.book)], "commission-book-{office.today}.json"))
}

action restore(file: File) {
  skip if running

  text = await Files.read_text(file)
  backup = json.try_decode<Book>(text else "") else {
    toasts.show(Refusal.not_a_backup.sentence(), kind: :error, duration: 0s)
    return
  }

  is_recovery = office.is_damaged
  (shown, stored) = (copy office.book, copy shelf.stored)
  replaced = if is_recovery {
    "the book that can't be read, which may have later paid statements. A copy of that is downloaded first"
  } else {
    "this book, which has {contents(shown)}"
  }

  detail = "It has {contents(backup)}. It replaces {replaced}."
  if not await dialog.confirm(
    "Restore this backup?",
    detail,
    accept: "Restore",
    is_destructive: true,
  ) {
    return
  }

  {
    if is_recovery {
      if shelf.stored != stored { fail Refusal.book_changed }
      await shelf.recover(backup, office.today)
    } else {
      await office.change(:question(:whole_book(shown)), book => book.restore(backup, office.today))
    }
  } catch refusal {
    toasts.show(refusal.sentence(), kind: :error, duration: 0s)
    return
  }

  toasts.show("Backup restored.", kind: :success)
}

fn contents(book: Book) -> Text {
  "{book.register.sales.size.with_noun("sale", "sales")} and {book.paid.size.with_noun("paid month", "paid months")}"
}

action reset_sample() {
  skip if running

  if await dialog.confirm("Reset the sample?", "Your own book isn't touched.", accept: "Reset") {
    office.reset_sample()
  }
}
