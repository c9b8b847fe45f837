// The steps under "Trying it" in README.md.
import test_tabs { css, open_tab }
import time { Date }
import server/scenarios
import ./account { join_by_form, sign_in_by_form }
import ./main { play }
import ./page_steps { on_paper }
import ./scenes { march, set_clock }

with scenarios, test_tabs

test "the example goes from a draft to approved minutes, on whichever day it's tried" {
  set_time_limit(120s)

  // The last is just after midnight in London, when it's still the day before in UTC.
  (today, since_utc_midnight) = each(
    (march(7), 9h),
    (Date { year: 2028, month: 2, day: 29 }, 23h),
    (Date { year: 2027, month: 7, day: 1 }, -30m),
  )

  play(() => {
    set_clock(today.start_of_day() + since_utc_midnight)
    clerk = open_tab("/")
    clerk.click("Sign in or join")
    sign_in_by_form(clerk, "admin", "a-password")
    for press in ["Clerk’s desk", "New minutes"] { clerk.click(press) }
    clerk.type("Council or committee", "Full Council")
    clerk.type("Place", "The Corn Hall")
    for field in ["Held on", "Last day for requests", "Day of the vote"] {
      clerk.type(field, "{today}")
    }

    clerk.type("The minutes", "1. The geese\nSix geese chased the vicar.")
    for press in ["Save and read over", "Publish the draft", "Publish"] { clerk.click(press) }

    ann = open_tab("/", browser: "private")
    ann.click("Sign in or join")
    join_by_form(ann, "ann")
    for press in ["Read and correct the draft", on_paper("Six"), "Propose a correction"] {
      ann.click(press)
    }

    ann.type("Your wording", "Nine")
    for press in ["I spoke", "Send to the clerk", "My requests"] { ann.click(press) }

    for press in [
      "Review", "Settle the next passage", "Use ann’s wording", "Recommend for 1 request",
      "Preview the sheet", "Issue the sheet", "Issue it",
      "Votes", "Carried: amendment 1", "Approve the minutes", "Approve and close",
    ] {
      clerk.click(press)
    }

    expect clerk.address().ends_with("/approved")
    expect clerk.texts(css("p.entry")) == ["1.1 Nine geese chased the vicar."]
    ann.reload()
    expect ann.texts(css(".answer > *"))
      == ["Carried", "The clerk recommended your wording as amendment 1."]
  })
}
