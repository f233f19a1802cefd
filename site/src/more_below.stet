// A sign that a list scrolls, since a phone shows no scroll bar.
import icons { Icon }
import page

// This goes at the top of a footer, and shows while what the selector `end` finds runs on past it.
pub view MoreBelow(end: Str, footer: Str) {
  var has_more = false

  task measure {
    loop {
      _ = await Window.next_frame()
      @has_more = page.rect(end) is some(last)
        and page.rect(footer) is some(cover)
        and last.y + last.height > cover.y + 1.0
    }
  }

  if @has_more {
    <p class="more-below"><span><Icon name={icons.chevrons_down}/>"Scroll for more"</span></p>
  }
}
