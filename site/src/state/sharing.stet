// Links that carry a night's towers to a friend.
import browser
import router
import widgets/dialog
import widgets/toasts
import ../rules/calendar { NightNumber }
import ../rules/headland { Tower }
import ../rules/plan_code
import ./storm
import ./tonight
import ./workshop

pub action copy_link() {
  skip if running

  code = plan_code.write(workshop.shown.towers)
  link = "{window.location.origin}{window.location.pathname}?night={tonight.number}&towers={code}"
  if await Clipboard.write(link) {
    toasts.show("Copied a link to these towers.", kind: :success)
  } else {
    toasts.show("This browser wouldn't copy the link. It's {link}", duration: 0s)
  }
}

fn read_link() -> (NightNumber, List<Tower>)? {
  number = try NightNumber.of(try router.query("night")?.to_int())
  code = router.query("towers") else ""
  (number, try plan_code.parse_for(calendar.night_for(number), code))
}

// Towers that someone has built are replaced only if they agree.
fn offer(plan: List<Tower>) {
  standing = copy workshop.shown.towers
  if plan.is_empty() or plan == standing { return }
  if not standing.is_empty() {
    question = "Replace your towers with those in the link?"
    if not await dialog.confirm(question, accept: "Replace mine", decline: "Keep mine") { return }
  }

  if workshop.replace_all(plan) {
    toasts.show("These towers came with your link. Let the storm in to hear them.")
  }
}

pub fn open_link() {
  if router.query("night") is none { return }
  link = read_link()

  // The link is used up, so that a reload doesn't bring it back.
  router.replace("?")
  if link is some((number, plan)) {
    storm.go_to(number)
    await offer(plan)
  } else {
    toasts.show("That link is damaged, so it wasn't opened.", kind: :warning)
  }
}
