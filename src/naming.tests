// Scenes about names that have nothing in them to read.
import calls { Edit }
import test_tabs { BrowserTab, css, open_tab }
import server/scenarios { anonymous, checkpoint }
import ./account { mailed_code, signed_in }
import ./clicks { click_through }
import ./club { Club, answer_together, new_club, saved_club }
import ./closing
import ./home
import ./invitations
import ./surveys
import ./main { old_disk, play, play_on }
import ./people
import ./teams

with scenarios, test_tabs

const no_name = "(no name)"
const reason = "A name needs a letter or digit that shows."

const blank_names: List<Text> = [
  "\u{200e}",
  "\u{ad}",
  "\u{2800}",
  "\u{3164}",
  "\u{115f}\u{1160}",
  "\u{fe0f}",
  "\u{301}",
  ".",
]

const real_names: List<Text> = ["Zoë", "李娜", "7", "O'Neil-Smith", "Otters 🦦", "علی\u{200c}رضا"]

type Form = joining | inviting | starting | renaming

// Fills in all but the name. Returns the tab, the name's field and the button.
fn open_form(form: Form, club: Club, email: Str) -> (BrowserTab, Text, Text) {
  match form {
    :joining => {
      tab = open_tab("/", browser: email)
      tab.click("Create an account")
      tab.type("Email", email)
      tab.type("Password", "a-password")
      (tab, "Name", "Join")
    }
    :inviting => {
      tab = signed_in("admin").open_tab("/people")
      tab.type("Their email", email)
      (tab, "Their name", "Invite")
    }
    :starting => {
      tab = club.coach.open_tab("/")
      tab.click("Start a team")
      (tab, "Team name", "Create team")
    }
    :renaming => {
      tab = club.coach.open_tab("/teams/{club.id}")
      click_through(tab, ["Team options", "Rename team"])
      (tab, "Team name", "Save")
    }
  }
}

test "each form refuses a name that has no letter or digit that shows, and says so" {
  play(() => {
    (tab, field, button) = open_form(each(Form.all), new_club(), "ann@example.com")
    for name in blank_names {
      tab.type(field, name)
      tab.click(button)
      expect tab.texts(css(".field-error")) == [reason]
    }
  })
}

test "the server refuses such a name too, from a caller who goes round the page" {
  play(() => {
    (club, admin) = (new_club(), signed_in("admin"))
    for (client, call) in [
      (
        anonymous(),
        anonymous().new_call(Server.account.join("NAME", "a@example.com", "a-password", none)),
      ),
      (admin, admin.new_call(Server.people.invite("NAME", "b@example.com", :member))),
      (club.coach, club.coach.new_call(Server.teams.start("NAME"))),
      (club.coach, club.coach.new_call(Server.teams.rename(club.id, Edit.of("Otters", "NAME")))),
    ] {
      for name in blank_names {
        reply = client.post(call.path, call.body.replace("NAME", name))
        expect reply.status() == 400 and reply.contains(reason)
      }
    }
  })
}

test "each form takes a name in any script, and it's shown as it was typed" {
  form = each(Form.all)
  play(() => {
    club = new_club()
    for number, name in real_names {
      (tab, field, button) = open_form(form, club, "a{number}@example.com")
      since = checkpoint()
      tab.type(field, name)
      tab.click(button)
      match form {
        :joining => {
          tab.type("Code", mailed_code("a{number}", since))
          tab.click("Join")
          expect tab.texts(css(".account-link .wide-only")) == [name]
        }
        :inviting => expect tab.has_text(css("main .list"), "{name} (a{number}@example.com)")
        :starting | :renaming => expect tab.texts(css("h1")) == [name]
      }

      tab.close()
    }
  })
}

test "accounts that were saved with blank names still sign in, and show as (no name)" {
  play_on(old_disk, () => {
    for number in 0..11 {
      expect signed_in("blank{number}").open_tab("/account").texts(css("hgroup p")) == [no_name]
    }

    athletes = List.filled(11, Text(no_name)) + List.filled_by(13, n => "athlete{n}")
    tab = signed_in("athlete1").open_tab("/")
    tab.click("Own")
    expect tab.texts(css(".names li")) == athletes
    click_through(tab, ["Otters", "People"])
    expect tab.texts(css(".roster .person > :last-child")).sorted() == athletes.sorted() + ["kim"]
  })
}

test "a team that was saved with a blank name shows as (no name), and can be renamed" {
  play_on(old_disk, () => {
    tab = signed_in("lee").open_tab("/")
    expect tab.texts(css(".team-card h3")) == [no_name]
    tab.click("Joint")
    expect tab.is_visible("A joint survey of (no name) and Otters, hosted by (no name).")
    expect tab.texts(css(".names li")).has("athlete0 (no name) and Otters")

    click_through(tab, [no_name, "Team options", "Rename team"])
    tab.type("Team name", "Seals")
    tab.click("Save")
    expect tab.texts(css("h1")) == ["Seals"]
  })
}

test "someone who was waiting to join a team with a blank name is let in, under a new code" {
  play_on(old_disk, () => {
    club = saved_club("lee")
    club.coach.send(Server.teams.replace_code(club.id))
    tab = signed_in("blank0").open_tab("/join/{club.code()}")
    expect tab.is_visible("You've asked to join (no name)")
    club.coach.open_tab("/teams/{club.id}/people").click("Let (no name) in")
    tab.reload()
    expect tab.is_visible("You're on (no name)")
  })
}

test "a blank name that was saved reaches no screen, and no spreadsheet" {
  set_time_limit(2m)
  play_on(old_disk, () => {
    (otters, theirs) = (saved_club("kim"), saved_club("lee"))
    (kim, lee) = (copy otters.coach, copy theirs.coach)
    var paths: List<Text> = ["/", "/account", "/people", "/join/{theirs.code()}"]
    for club in [otters, theirs] {
      paths += ["/teams/{club.id}", "/teams/{club.id}/people"]
      paths += club.coach.send(Server.surveys.list(club.id)).map(it => "/surveys/{it.id}")
      paths += club.coach.send(Server.invitations.list(club.id))
        .map(it => "/invitations/{club.id}/{it.survey_id}")
    }

    for reader in [kim, lee, signed_in("blank0"), signed_in("admin")] {
      tab = reader.open_tab("/")
      shown = paths
        .map(path => {
          tab.visit(path)
          tab.screen()
        })
        .join(" ")

      expect shown.contains(no_name) and not blank_names[..4].any(name => shown.contains(name))
    }

    [joint] = lee.send(Server.home.overview()).open else never
    answer_together(List.filled_by(12, n => signed_in("athlete{n}")), joint.id, joint.plan, [5])
    lee.send(Server.closing.close(joint.id))
    tab = kim.open_tab("/teams/{otters.id}")
    tab.click("Download results")
    expect tab.downloads()[0].body.contains(",Joint,(no name); Otters,Hurt?,24,12,5,")
  })
}
