import test_tabs { BrowserTab, css }
import server/scenarios { becomes_true, kill, start, wait }
import ./club { bold, careful, Club, march, not_on_trip, refusal }
import ./main { play }
import ./screens { click_all }

with scenarios

test "a paddler gives their limits, and the guide sees only that they have" with test_tabs {
  play(() => {
    club = Club()
    (gil, ann) = (club.screen(club.gil), club.screen(club.ann))
    expect gil.is_visible("0 of 2 in") and not gil.is_visible("Send my limits")
    click_all(ann, ["12 kn", "800 m", "1.5 h"])
    expect ann.is_visible("About 10 min of steady paddling from land.")
    expect ann.has_text(css("form"), "Moderate breeze")
    ann.click("Send my limits")
    expect ann.is_visible("Your limits are in") and ann.count(css("dd")) == 0
    ann.click("Show them")
    expect ann.texts(css("dd")) == ["12 kn", "800 m", "1 h 30 min"]

    expect becomes_true(3s, () => gil.is_visible("1 of 2 in"))
    expect gil.texts(css(".answers .name")) == ["Ann", "Bo"]
    expect gil.texts(css(".answers .badge")) == ["Answered", "Not yet"]
    expect not gil.received_text().contains("afloat\":90")
  })
}

test "a form that's blank or half filled in isn't an answer" with test_tabs {
  play(() => {
    club = Club()
    ann = club.screen(club.ann)
    ann.click("Send my limits")
    expect ann.is_visible("Answer all three questions.")
    click_all(ann, ["12 kn", "Send my limits"])
    expect ann.count(css(".field-error")) == 2 and ann.is_visible("0 of 2 in")
  })
}

test "a paddler changes their mind, and the answer outlasts a restart" with test_tabs {
  play(() => {
    club = Club()
    club.answer(club.ann, bold)
    click_all(club.screen(club.ann), ["Change my limits", "8 kn", "Send my limits"])
    kill()
    start([])
    expect club.day(club.ann).own_answer?.limits == Limits { ..bold, wind: 8 }
  })
}

test "last night's answer doesn't count for the next day, but can be started from" with test_tabs {
  play(() => {
    club = Club()
    club.answer(club.ann, careful)
    wait(24h)
    ann = club.screen(club.ann)
    expect ann.is_visible("0 of 2 in") and not ann.is_checked("10 kn")
    click_all(ann, ["Start from my last answer", "Send my limits", "Show them"])
    expect ann.texts(css("dd")) == ["10 kn", "400 m", "2 h"] and ann.is_visible("1 of 2 in")
  })
}

test "bolder limits that arrive late don't replace careful ones" {
  play(() => {
    club = Club()
    late = club.answering(club.ann, bold)
    club.answer(club.ann, careful)
    expect club.ann.send(late) fails e and e.code == "changed_elsewhere"
  })
}

test "bolder limits wait until someone else could have sent them" with test_tabs {
  play(() => {
    club = Club.with_list()
    _ = club.add_paddler("Cy")
    ann = club.screen(club.ann)
    bolder = each("12 kn", "800 m", "3 h")
    click_all(ann, ["8 kn", bolder, "Send my limits"])
    expect ann.has_text(css("form"), "your guide could tell that bolder limits were yours")
    expect club.day(club.ann).own_answer?.limits == careful and ann.is_visible("0 of 3 in")

    wait(1s)
    click_all(ann, ["8 kn", "400 m", "2 h", "Send my limits"])
    expect club.day(club.ann).own_answer?.limits == Limits { ..careful, wind: 8 }
    club.answer(club.bo, bold)
    club.answer(club.ann, bold)
    expect club.day(club.ann).own_answer?.limits == bold
  })
}

test "only a paddler on the trip answers, and not for a day that's over" {
  play(() => {
    club = Club()
    answering = Server.answers.send(club.trip, march(1), Seen.of(0), Edit.of(none, bold))
    expect refusal(club.gil, answering) == "That's for the paddlers, and not their guide."
    club.remove("Bo")
    expect refusal(club.bo, answering) == not_on_trip
    wait(15h)
    expect refusal(club.ann, answering) == "That day is over."
  })
}

test "a paddler is warned while there's only one other to hide among" with test_tabs {
  play(() => {
    club = Club()
    ann = club.screen(club.ann)
    expect ann.texts(css(".alert")) == [
      "There are only two paddlers. Bo could work out your limits, and so could your guide if Bo helps.",
    ]

    expect club.screen(club.bo).has_text(css(".alert"), "Ann could work out")
    _ = club.add_paddler("Cy")
    expect becomes_true(3s, () => ann.count(css(".alert")) == 0)
  })
}

test "a lone paddler is warned too, and each is told to check who else is there" with test_tabs {
  play(() => {
    club = Club()
    club.remove("Bo")
    ann = club.screen(club.ann)
    expect ann.has_text(css(".alert"), "You may be counted with just one other")
    ann.click("Who can see this?")
    expect ann.has_text(css("details"), "Check that you know everyone under Answers.")
  })
}

test "either warning comes before the button, and stays once the limits are in" with test_tabs {
  play(() => {
    club = Club()
    if each(false, true) { club.remove("Bo") }
    ann = club.screen(club.ann)
    in_order = ann.texts(css(".alert.warning, button.primary"))
    expect in_order is [warning, "Send my limits"] and warning.contains("work out your limits")
    club.answer(club.ann, careful)
    expect becomes_true(3s, () => ann.is_visible("Your limits are in"))
    expect ann.texts(css(".alert.warning")) == [in_order[0]]
  })
}
