// What the command prints with --first.
import server/scenarios { run_command }
import ../main { printed, refused, run_on, with_tool }
import ./catalogs { jam_fix, jam_ink_and_cable, light_check, two_checks, with_cures }

test "the script opens with a chosen question" with scenarios {
  output = """
    1. Is any paper stuck?
       yes: fix paper jam
       no: go to 2
    2. Is the power light on?
       no: fix unplugged
       yes: fix old driver, corrupt driver
    ---
    Shortest script with this opening: average effort 4.45, total 49 over 11 cases
    No check separates: old driver, corrupt driver

    """
  options = `--first "Is any paper stuck?"`
  expect run_on(two_checks, options) == printed(output)
}

test "an opening that costs nothing extra is still named" with scenarios {
  output = """
    1. Is the power light on?
       no: fix unplugged
       yes: go to 2
    2. Is any paper stuck?
       yes: fix paper jam
       no: fix old driver, corrupt driver
    ---
    Shortest script with this opening: average effort 3.91, total 43 over 11 cases
    No check separates: old driver, corrupt driver

    """
  options = `--first "Is the power light on?"`
  expect run_on(two_checks, options) == printed(output)
}

test "the script can open with a fix, and spaces around its text don't count" with scenarios {
  output = """
    1. Plug it in.
       solved: done (unplugged)
       not solved: go to 2
    2. Clear the paper path.
       solved: done (paper jam)
       not solved: go to 3
    3. Reinstall the driver.
       solved: done (old driver, corrupt driver)
    ---
    Shortest script with this opening: average effort 7.09, total 78 over 11 cases
    No check separates: old driver, corrupt driver

    """
  options = `--first " Plug it in. "`
  expect run_on(with_cures, options) == printed(output)
}

test "a second opening question gets a step under each answer" with scenarios {
  catalog = """
    fault 8: old app
    fault 4: app is offline
    fault 2: no storage
    fault 3: old browser
    fault 1: blocked cookies
    check 3: What does the diagnostics page say?
      update: old app
      network: app is offline
      storage: no storage
      browser: old browser
      cookies: blocked cookies
    check 2: Do you see an error?
      yes: app is offline, no storage, blocked cookies
      no: old app, old browser
    check 1: Where are you signing in?
      the app: old app, app is offline, no storage
      the website: old browser, blocked cookies
    check 1: Do other apps load?
      yes: old app, no storage, old browser, blocked cookies
      no: app is offline

    """
  output = """
    1. Where are you signing in?
       the app: go to 2
       the website: go to 3
    2. Do you see an error?
       yes: go to 4
       no: fix old app
    3. Do you see an error?
       yes: fix blocked cookies
       no: fix old browser
    4. Do other apps load?
       yes: fix no storage
       no: fix app is offline
    ---
    Shortest script with this opening: average effort 3.33, total 60 over 18 cases
    The checks tell every fault apart.

    """
  options = `--first "Where are you signing in?" --first "Do you see an error?"`
  expect run_on(catalog, options) == printed(output)
}

test "an opening question that narrows nothing is never asked, and the summary says so"
    with scenarios {
  output = """
    fix a, b
    ---
    Shortest script with this opening: average effort 0.00, total 0 over 2 cases
    Left out of the opening, as it would help nobody: q
    No check separates: a, b

    """
  expect run_on("fault 1: a\nfault 1: b\ncheck 3: q\n  yes: *\n", "--first q") == printed(output)
}

test "a lone fault is asked nothing, even an opening question that begins with a dash"
    with scenarios {
  output = """
    fix jam
    ---
    Shortest script with this opening: average effort 0.00, total 0 over 1 case
    Left out of the opening, as it would help nobody: -- Ready? --
    The checks tell every fault apart.

    """
  expect run_on("fault 1: jam\ncheck 2: -- Ready? --\n  yes: jam\n", `"--first=-- Ready? --"`)
    == printed(output)
}

test "what is left out of the opening is named in the order given" with scenarios {
  terms_check = "check 1: Do you accept the terms?\n  yes: jam, ink, cable\n"
  catalog = jam_ink_and_cable + jam_fix(1) + terms_check + jam_fix(2, "Restart it.") + light_check
  output = """
    1. Restart it.
       solved: done (jam)
       not solved: go to 2
    2. Light on?
       yes: fix ink
       no: fix cable
    ---
    Shortest script with this opening: average effort 2.50, total 25 over 10 cases
    Left out of the opening, as it would help nobody: Do you accept the terms?
    Left out of the opening, as it would help nobody: Clear it.
    No check separates: jam, ink

    """
  options = `--first "Do you accept the terms?" --first "Restart it." --first "Clear it."`
  expect run_on(catalog, options) == printed(output)
}

test "a --first text has to be in the catalog, exactly" with scenarios {
  text = each("Is the toner low?", "is any paper stuck?", "Is any  paper stuck?", "paper jam", "")
  expect run_on(two_checks, "--first \"{text}\"")
    == refused(2, "--first: the catalog has no question or fix \"{text}\"")
}

test "a --first text can't be given twice" with scenarios {
  again = each("Is any paper stuck?", " Is any paper stuck? ")
  expect run_on(two_checks, "--first \"Is any paper stuck?\" --first \"{again}\"")
    == refused(2, `--first: "Is any paper stuck?" is given twice`)
}

test "the help lists --first" with scenarios {
  with_tool(() => { expect run_command("--help").stdout.contains("--first TEXT") })
}
