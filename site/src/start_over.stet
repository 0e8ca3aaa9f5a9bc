// The button that rubs out all of a moor's marks, and the question that it asks first.
import icons { Icon }
import widgets/dialog
import ./saved_sheet { saved_sheet }
import ./sheet { Sheet }

pub view StartOver(title: Str, marks: saved_sheet) {
  action ask() {
    skip if running

    asked_about = copy marks.sheet
    is_agreed = await dialog.confirm(
      "Start {title} over?",
      detail: "This rubs out all of your marks on this moor, on every day.",
      accept: "Rub them all out",
      decline: "Keep my marks",
      is_destructive: true,
    )
    if is_agreed and marks.sheet == asked_about { rub_out_all(marks) }
  }

  // The question is about one set of marks on one moor, so it goes when they do.
  task withdraw_question {
    restart on marks.sheet

    on_exit(() => ask.stop())
    loop {
      // Back can restore a page just as it was left.
      await Window.wait_for(["pagehide"])
      ask.stop()
    }
  }

  <button
    class="ghost icon"
    aria-label="Start over"
    data-tip="Start over"
    disabled={marks.sheet.is_blank()}
    on.click={ask()}
  >
    <Icon name={icons.trash_2}/>
  </button>
}

// A claim in app.stet keeps this behind the question.
pub fn rub_out_all(marks: saved_sheet) { marks.change(it => it = Sheet()) }
