// Compares the broker with a plain model of it, over generated steps.
import codec
import server/scenarios { close, wait }
import /src/bloom { Filter }
import /src/main { with_server }
import ./helpers { catch_up, log_in, not_subscribed, receive, restart, send, subscribe }

with scenarios

type Desk = ann | bob | cat

type Fruit = pear | plum | fig

type Chapter = about(Fruit) | about_both(Fruit, Fruit) | blank | everything

type SmallNumber = Int where 0 <= it <= 3

type Step =
  | subscribe(Desk, Chapter)
  | catch_up(Desk, Chapter, SmallNumber)
  | ask_current(Desk)
  | leave(Desk)
  | rule(Fruit)
  | withdraw(SmallNumber)
  | crash

type Steps = List<Step> where it.size <= 24

fn Chapter.filter(self) -> Filter {
  match self {
    :about(fruit) => Filter.of_text("{fruit}s")
    :about_both(a, b) => Filter.of_text("{a} and {b}")
    :blank => Filter.of([])
    :everything =>
      Filter.decode(codec.base64(List.filled(32_768, u8(255)))) else panic("bad filter")
  }
}

fn Chapter.uses_word(self, fruit: Fruit) -> Bool {
  match self {
    :about(a) => a == fruit
    :about_both(a, b) => a == fruit or b == fruit
    :blank => false
    :everything => true
  }
}

// An entry on the plain sheet, whose number is its place in the list.
type Made { fruit: Fruit, withdraws: Int? = none }

fn Made.line(self, number: Int) -> Text {
  ruling = @withdraws else return "ruling {number} {@fruit}: A.\n"
  "withdrawal {number} {ruling} {@fruit}: A.\n"
}

type Model {
  chapters: Map<Desk, Chapter> = Map(),
  heard: Set<(Desk, Int)> = Set(),
  sheet: List<Made> = [],
}

fn Model.is_withdrawn(self, number: Int) -> Bool { @sheet.any(made => made.withdraws == number) }

fn Model.is_standing(self, number: Int) -> Bool {
  @sheet.get(number - 1) is some(made) and made.withdraws is none and not @is_withdrawn(number)
}

fn Model.subscribe(edit self, desk: Desk, chapter: Chapter, since: Int?) {
  line = "subscribe {desk} {chapter.filter().encode()}"
  reply = send(desk.name, if since is some(n) { "{line} since {n}\n" } else { "{line}\n" })
  if since is some(n) and n > @sheet.size {
    expect reply.starts_with("error bad_since ")
    return
  }

  @chapters[desk] = chapter
  var owed = if chapter is :everything { "subscribed overfull 100%\n" } else { "subscribed\n" }
  if since is some(n) {
    for number in n + 1..=@sheet.size {
      made = @sheet[number - 1]
      if @is_withdrawn(number) or not chapter.uses_word(made.fruit) { continue }
      if @heard.add((desk, number)) { owed += made.line(number) }
    }

    owed += "current {@sheet.size}\n"
  }

  expect reply == owed
}

fn Model.make(edit self, made: Made, command: Str, receipt: Str) {
  @sheet.push(made)
  number = @sheet.size
  count = @chapters.count((_, chapter) => chapter.uses_word(made.fruit))
  expect send("pat", command) == "{receipt} {number} {count}\n"
  for desk, chapter in @chapters {
    is_concerned = chapter.uses_word(made.fruit)
    expect receive(desk.name) == if is_concerned { made.line(number) } else { "" }
    if is_concerned { @heard.add((desk, number)) }
  }
}

fn Model.forget(edit self, desk: Desk) {
  _ = receive(desk.name)
  close(desk.name)
  @chapters.swap_remove(desk)
  @heard.retain(((hearer, _)) => hearer != desk)
}

fn Model.follow(edit self, step: Step) {
  match step {
    :subscribe(desk, chapter) => @subscribe(desk, chapter, none)
    :catch_up(desk, chapter, since) => @subscribe(desk, chapter, Int(since))
    :ask_current(desk) => if @chapters.has(desk) {
      expect send(desk.name, "current\n") == "current {@sheet.size}\n"
    } else {
      expect send(desk.name, "current\n") == not_subscribed
      @forget(desk)  // The broker would drop a stranger who stayed silent.
    }
    :leave(desk) => {
      @forget(desk)
      wait(1s)
    }
    :rule(fruit) => @make(Made { fruit }, "rule {fruit}: A.\n", "ruled")
    :withdraw(number) => if @is_standing(number) {
      made = Made { fruit: @sheet[number - 1].fruit, withdraws: Int(number) }
      @make(made, "withdraw {number}\n", "withdrew")
    } else {
      expect send("pat", "withdraw {number}\n").starts_with("error no_ruling ")
    }
    :crash => {
      restart(:power_loss)
      for desk in Desk.all { @forget(desk) }

      close("pat")
      log_in("pat")
    }
  }
}

test "the broker agrees with a plain list of chapters, and a plain sheet" (steps: Steps) {
  with_server(() => {
    var model = Model {}
    log_in("pat")
    for step in steps {
      model.follow(step)
      overfull = Desk.all.filter(desk => model.chapters.get(desk) is some(:everything))
      standing = List.filled_by(model.sheet.size, i => i + 1).filter(n => model.is_standing(n))
      expect send("pat", "report\nsheet\n")
        == "editors {model.chapters.size} overfull {overfull.size}\n"
          + overfull.map(desk => "overfull {desk} 100%\n").join("")
          + "sheet {standing.size}\n"
          + standing.map(n => "standing {n} {model.sheet[n - 1].fruit}: A.\n").join("")
    }

    for desk in Desk.all { model.subscribe(desk, :everything, 0) }
  })
}
