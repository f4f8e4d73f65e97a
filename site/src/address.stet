// Keeps the page's address and the visitor's choices in step.
import browser { window }
import router
import ./choices { Choices }
import ./link
import ./playback
import ./sampler
import ./thank_form

live ending = link.ending_for(sampler.choices)

// What that was when the address was last read or written.
var settled_ending = ""

// What the visitor has to be told about the link. It lasts until they change something.
pub type News = unravelled | copied | not_copied
pub var news: News? = none

// A link that's pasted over this one doesn't reload the page, so this runs again then.
task open_link {
  restart on router.url

  if router.arrival == :replaced { return }
  linked = link.choices_in(router.url)
  thank_form.abandon()
  sampler.set_choices(linked else Choices {})
  playback.go_to(0)
  @news = if linked is none { :unravelled } else { none }
  @settled_ending = @ending
}

task follow_choices {
  restart on @ending

  if @ending != @settled_ending { settle() }
}

fn settle() {
  router.replace(own_address())
  @settled_ending = @ending
  @news = none
}

fn own_address() -> Href {
  path = router.url.cut('#').0.cut('?').0

  // A path that begins with two slashes would read as another site.
  Href.on_this_site(path + @ending)
    else Href.on_this_site("/" + @ending)
    else panic("it isn't an address")
}

// The clipboard is behind a port, so that a test can have it refuse.
pub port Copier {
  put(text: Str) within 1m -> copied | refused
}

pub data BrowserCopier {}

pub BrowserCopier is Copier {
  fn put(self, text: Str) -> Copier.put {
    if await Clipboard.write(text) { :copied } else { :refused }
  }
}

pub action copy_link() {
  skip if running

  settle()
  answer = await Copier.put("{window.origin}{own_address()}")
  @news = if answer is :copied { :copied } else { :not_copied }
}
