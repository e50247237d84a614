// Sending a street as a link, and opening one. It all comes after the #, which no server is sent.
import browser
import icons { Icon }
import router
import widgets/dialog
import widgets/toasts
import ./navigation
import ./rules/link { Parcel }
import ./rules/shelf { Kept }
import ./saved_shelf

// A link that the browser wouldn't put on the clipboard.
var uncopied: Text? = none

fn own_address() -> Text { router.url.cut('#').0 }

task open_links {
  restart on router.fragment()

  code = router.fragment()
  if code.is_empty() { return }
  open(code)

  // Otherwise a reload would bring back a street that has since been edited or deleted.
  if Href.on_this_site(own_address()) is some(address) { router.replace(address) }
}

fn open(code: Str) {
  parcel = link.open(code) else {
    toasts.show("This link doesn't work.", kind: :error, duration: 15s)
    return
  }

  before = copy saved_shelf.shelf
  kept = saved_shelf.receive(parcel) else {
    toasts.show(
      "There's no room in Your streets, so this one isn't kept.",
      kind: :warning,
      duration: 15s,
    )

    navigation.drive(:unkept(parcel.layout))
    return
  }

  par = kept.layout.course.par
  if before.get(kept.id) is some(was) and was.layout.course.par != par {
    toasts.show(
      "Par is now the link's {par} s, since no run with the duck has made {was.layout.course.par} s.",
      duration: 15s,
    )
  }

  navigation.drive(:kept(kept.id, kept.layout))
}

fn copy_link(kept: Kept) {
  code = link.pack(Parcel { layout: kept.layout, run: kept.run else return })
  address = "{window.origin}{own_address()}#{code}"
  if await Clipboard.write(address) {
    toasts.show("Link copied. Send it to a friend!", kind: :success)
  } else {
    @uncopied = address
  }
}

pub view CopyLink(kept: Kept) {
  <button disabled={not kept.has_run_within_par()} on.click={await copy_link(kept)}>
    <Icon name={icons.link}/>"Copy link"
  </button>
}

pub view WhyNoLink(kept: Kept) {
  if not kept.has_run_within_par() {
    <p class="why">
      "For a link, all three stars have to come in one run, within five minutes of the street's start."
    </p>
  }
}

pub view UncopiedLink() {
  if @uncopied is some(address) {
    <dialog.Dialog aria-label="Link" on.close={@uncopied = none}>
      <label>
        "This browser wouldn't copy the link, so here it is." <input readonly value={address}/>
      </label>
      <button on.click={@uncopied = none}>"Done"</button>
    </dialog.Dialog>
  }
}
