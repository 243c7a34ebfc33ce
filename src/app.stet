// The state of the interface, and what the player can do to it. It knows nothing about the screen.
import ./board { Direction, Square }
import ./game { Game }
import ./inspection
import ./level { Level }
import ./levels
import ./progress { Progress, Unsaved, no_room_message }
import ./save_file { Problem }
import ./solver
import ./turn { Move, Turn }
import ./workshop { Workshop }

// A turn that's being acted out on the screen. The game already has its outcome, so `wiped` keeps
// the charge that its rub wiped off the rod.
pub data Playback { turn: Turn, wiped: Int, hops_shown: Size } where hops_shown <= turn.hops.size

// For this long after the hopping ends by itself, the player may still be trying to skip it.
const reaction_time = 500ms

pub type Hint = lined_up(rubs_needed: Size) | hopeless

// What the player has to answer before anything else.
pub type Question =
  | discard_edits
  | quit(unsaved: Unsaved, has_edits: Bool)
  | replace_or_add(Level)
  | delete_level

// What takes the next key, ahead of the game and the workshop. There's only one at a time, so the
// page of rules can't hide a question.
pub type Prompt = rules | question(Question)

pub type App {
  pub readonly progress: Progress,
  pub readonly game: Game,
  // The move that the player is lining up.
  pub readonly aim: Move,
  pub readonly playback: Playback? = none,
  // When the hopping ended by itself, counted from the program's start.
  hopping_ended_at: Duration? = none,
  pub readonly hint: Hint? = none,
  // While this is open the game waits, and the draft is a copy of its level.
  pub workshop: Workshop? = none,
  pub prompt: Prompt? = none,
  // Why the last save failed, if it did.
  pub save_failure: Problem? = none,
}
  // The game is of the level that's open, so a win can't be noted for another puzzle.
  claim @game.level == @progress.current()

// Starts a new game, on one of the built-in levels.
pub fn App.new(level_index: Size = 0) -> App {
  claim result.progress.level_index == level_index
  claim result.game == Game.new(levels.all[level_index])

  var progress = Progress.new()
  progress.open(level_index)
  App.resume(progress)
}

// Starts the level that's open from its beginning.
pub fn App.resume(take progress: Progress) -> App {
  claim result.progress == old progress and result.game == Game.new((old progress).current())

  puzzle = progress.current()
  aim = Move { cloth: puzzle.cloths[0], square: Square { column: 0, row: 0 } }
  App { game: Game.new(puzzle), progress, aim }
}

fn App.start_level(edit self, take progress: Progress) {
  self = App { ..App.resume(progress), save_failure: @save_failure }
}

// Opens a later level, or an earlier one if `step` is negative. The first follows the last.
pub fn App.change_level(edit self, step: Int) {
  claim @progress.own == old @progress.own and @progress.bests == old @progress.bests

  var progress = @progress
  progress.open((progress.level_index + step).floor_mod(progress.level_count()))
  @start_level(progress)
}

pub fn App.move_rod(edit self, direction: Direction) {
  target = @aim.square.next(direction)
  if @game.level.board.has(target) { @aim.square = target }
}

pub fn App.next_cloth(edit self) {
  cloths = @game.level.cloths
  at = cloths.find(@aim.cloth) else panic("the cloth in hand is one of the level's")
  @aim.cloth = cloths[(at + 1) % cloths.size]
}

// Returns none if the move that's lined up isn't allowed.
pub fn App.preview(self) -> Turn? {
  claim (result is not none) == @game.allows(@aim)
  claim if result is some(previewed) { previewed == @game.preview(@aim) }

  @game.preview(@aim) catch _ { none }
}

// Sets the rod down, or goes on to the next level if this one is won.
pub fn App.confirm(edit self) {
  spec before = old self

  // The turn that was previewed is the one that's taken, and the one that's acted out.
  claim if before.preview() is some(previewed) {
    @game.level == before.game.level
      and @game.turns == before.game.turns + [previewed]
      and @playback == Playback { turn: previewed, wiped: before.game.left_on_rod(), hops_shown: 0 }
  }

  claim if before.preview() is none and not before.game.is_won() { identical(self, before) }

  // A best win changes only on the level in play, when that's won, and to the rubs that it took.
  claim @progress.own == before.progress.own
  claim every at, best in before.progress.bests {
    @progress.bests[at] == best
      or (at == before.progress.level_index
        and @game.level == before.game.level
        and @game.is_won()
        and @progress.bests[at] == @game.turns.size)
  }

  if @game.is_won() { return @change_level(1) }

  wiped = @game.left_on_rod()

  // The preview is already showing why the move isn't allowed.
  @game.commit(@aim) catch _ { return }
  @playback = @game.turns.last().map(taken => Playback { turn: taken, wiped, hops_shown: 0 })

  if @game.is_won() {
    @progress.record_win(@progress.level_index, @game.turns.size)
  }
}

pub fn App.advance_playback(edit self, now: Duration) {
  shown = @playback else return
  if shown.hops_shown < shown.turn.hops.size {
    @playback = Playback { ..shown, hops_shown: shown.hops_shown + 1 }
  } else {
    (@playback, @hopping_ended_at) = (none, now)
  }
}

pub fn App.is_just_after_hopping(self, now: Duration) -> Bool {
  @hopping_ended_at is some(ended) and now - ended <= reaction_time
}

// Ends the hopping, or the wait that follows it.
pub fn App.skip_playback(edit self) { (@playback, @hopping_ended_at) = (none, none) }

// Lines up the first move of a shortest way to win from here.
pub fn App.give_hint(edit self) {
  claim @game == old @game and @progress == old @progress

  match solver.solve(@game.level, @game.frogs(), @game.rubs_left()) {
    none => @hint = :hopeless
    some(moves) => {
      @aim = moves.first() else return  // The level is already won.
      @hint = :lined_up(moves.size)
    }
  }
}

pub fn App.forget_hint(edit self) { @hint = none }

// Takes back a move, and lines it up again so that it can be adjusted.
pub fn App.undo(edit self) {
  claim @game.level == old @game.level and @progress == old @progress
  claim if (old @game.turns).last() is some(undone) {
    @game.turns + [undone] == old @game.turns and @aim == undone.move
  } else {
    @game.turns.size == 0
  }

  if @game.undo() is some(undone) { @aim = undone.move }
}

pub fn App.restart(edit self) {
  claim @game == Game.new(old @game.level) and @progress == old @progress

  @game.restart()
}

pub fn App.open_workshop(edit self) {
  var shop = Workshop.new(@game.level)

  // It's better to learn this before the work than after it.
  if @progress.is_full() and not @progress.is_on_own_level() { shop.notice = no_room_message }
  @workshop = shop
}

fn App.has_edits(self) -> Bool { @workshop is some(shop) and shop.has_edits() }

pub fn App.leave_workshop(edit self) {
  claim @game == old @game and @aim == old @aim and @progress == old @progress

  if @has_edits() { @prompt = :question(:discard_edits) } else { @workshop = none }
}

// Returns true if the program can end at once, and otherwise puts the question to the player.
pub fn App.ask_to_quit(edit self, unsaved: Unsaved) -> Bool {
  claim result == (unsaved == Unsaved {} and not old @has_edits())
  claim result or @prompt is some(:question(:quit(_, _)))
  claim @progress == old @progress and @workshop == old @workshop

  if unsaved.levels.is_empty() and not unsaved.has_wins and not @has_edits() { return true }
  @prompt = :question(:quit(unsaved, @has_edits()))
  false
}

// Checks the draft. If it passes it's added, or the player is asked whether it replaces their
// level.
pub fn App.keep_draft(edit self) {
  edit shop = @workshop else return
  kept = inspection.inspect(shop.draft) catch fault {
    shop.notice = "Not kept. {fault.reason()}"
    return
  }

  if @progress.is_on_own_level() {
    @prompt = :question(:replace_or_add(kept))
  } else {
    @add_level(kept)
  }
}

pub fn App.add_level(edit self, take kept: Level) {
  // With no room for it, the draft stays.
  claim if old @progress.is_full() {
    @progress == old @progress and @workshop?.draft == old @workshop?.draft
  }

  var progress = @progress
  progress.add(kept) catch _ {
    if edit @workshop is some(shop) { shop.notice = "Not kept. {no_room_message}" }
    return
  }

  @start_level(progress)
}

pub fn App.replace_level(edit self, take kept: Level) {
  var progress = @progress
  progress.replace(kept)
  @start_level(progress)
}

pub fn App.delete_level(edit self) {
  var progress = @progress
  progress.delete()
  @start_level(progress)
}
