// The screens that are open over the lists.
//
// Each one's state is a record in its own module. That's made as the screen opens and dropped as it
// closes, so nothing has to be reset, and the screen beneath is found as it was left.
import ./artists_screen { Reassigning }
import ./closures_screen { Closing, ClosureList, ClosureReading }
import ./consent_screen { Asking }
import ./preview_screen { Preview }
import ./register { PaintingId }
import ./reuse_screen { SameAnswers, Sources }
import ./story_screen { OpenStory }
import ./words_screen { Entry, WordList }

pub type Screen =
  | story(OpenStory)
  | consent(Asking)
  | preview(Preview)
  | reassign(Reassigning)
  | reuse(Sources)
  | same_answers(SameAnswers)
  | words(WordList)
  | entry(Entry)
  | closing(Closing)
  | closures(ClosureList)
  | closure(ClosureReading)

type Move = open(Screen) | open_instead(Screen) | open_story(PaintingId) | back | back_to_lists

pub type Screens {
  // The last is the one that's shown.
  stack: List<Screen> = [],
  // A screen asks for a move while it's being drawn, so the move waits until that's over.
  next: Move? = none,
  // This outlasts the preview, which opens on the kind that it last showed.
  pub preview_tab: Size = 0,
}

pub fn Screens.new() -> Screens { Screens {} }

pub fn Screens.open(edit self, take screen: Screen) { @next = :open(screen) }

// Closes the screen that's shown, and opens this one in its place.
pub fn Screens.open_instead(edit self, take screen: Screen) { @next = :open_instead(screen) }

// Closes every screen, and opens this painting's story afresh.
pub fn Screens.open_story(edit self, id: PaintingId) { @next = :open_story(id) }

pub fn Screens.go_back(edit self) { @next = :back }

pub fn Screens.go_back_to_lists(edit self) { @next = :back_to_lists }

pub fn Screens.finish_move(edit self) {
  move = @next.take() else return
  match move {
    :open(screen) => @stack.push(screen)
    :open_instead(screen) => @stack[@stack.size - 1] = screen
    :open_story(id) => @stack = [:story(OpenStory(id))]
    :back => _ = @stack.pop()
    :back_to_lists => @stack.clear()
  }
}

// Returns none at the lists.
pub fn Screens.shown(self) -> edit Screen? { @stack.last() }

// The screen that's shown is taken out while it's drawn, so that it can be edited beside the App.
pub fn Screens.take_shown(edit self) -> Screen? { @stack.pop() }

pub fn Screens.put_back(edit self, take screen: Screen) { @stack.push(screen) }

// For the screens and forms that are opened from a story.
pub fn Screens.story(self) -> edit OpenStory {
  match edit @stack[0] {
    :story(beneath) => beneath
    else => panic("this is only asked while a story is open")
  }
}
