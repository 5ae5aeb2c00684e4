import icons { Icon }
import widgets/dialog
import widgets/toasts
import ./rules/keeping { Keeping }
import ./rules/schools { Place, max_schools }
import ./state/comparing
import ./state/draft
import ./state/hand
import ./state/lesson
import ./state/player
import ./state/releasing
import ./state/school
import ./state/selection
import ./state/shelf
import ./state/speaker { Speaker, WebSpeaker }
import ./state/tracing
import ./views/almanac { Almanac }
import ./views/ancestry { Ancestry }
import ./views/bird_card { BirdCard }
import ./views/brood { Brood }
import ./views/classroom { Classroom }
import ./views/comparison { Comparison }
import ./views/composer { Composer }
import ./views/scene { Rehearsal, Scene }
import ./views/school_list { ShelfButton }
import ./views/songlines { Songlines }
import ./views/trail { Clearance, Trail }
import ./views/welcome { Welcome }

with Speaker = WebSpeaker {}

// Generations of work are never thrown away unasked.
claim before releasing.release() { dialog.confirm returned true }
claim never uses releasing.release except [releasing.ask_first]
claim never uses shelf.release except [releasing.release]

// Only these two replace the song that's being composed. That the first one asks is only tested.
claim never uses draft.load except [draft.start_from, releasing.release]

// Short of releasing it, the only way to change a school keeps every grown bird as it was.
claim never uses Keeping.release except [shelf.release]

// Only the first of these writes a school. The others claim that they write under other keys.
claim never uses Storage.set except [
  shelf.write,
  draft.write,
  shelf.has_room_for,
  shelf.has_storage,
  shelf.remember,
]

view Page() {
  <main class="light" on.keydown.escape={tracing.close()}>
    <div class="top">
      <Masthead/>
      if school.current is some(aviary) { <Trail book={aviary.book} trail={tracing.trail}/> }
    </div>
    for place, cubby in shelf.cubbies key place {
      if cubby == :unreadable { <RefusedSave place={place}/> }
    }
    if hand.preview is some(aviary) {
      if comparing.other is some(other) { <Comparison own={aviary} other={other}/> }
      <GuessedPerches newest={aviary.book.latest_generation()}/>
      <div class="stage" key={shelf.shown}>
        <Scene aviary={aviary}/>
        if lesson.activity is :teaching(taught, stage) {
          <Classroom aviary={aviary} taught={taught} stage={stage}/>
        } else {
          <BirdCard aviary={aviary} id={selection.bird}/>
        }
        <Brood aviary={aviary}/>
      </div>
      <div class="history" key={shelf.shown}>
        <Songlines book={aviary.book}><Ancestry aviary={aviary}/></Songlines>
        <Almanac aviary={aviary}/>
      </div>
      <Clearance/>
    } else {
      <div class="stage">
        <Rehearsal/>
        <Composer/>
        <Welcome/>
      </div>
    }
    <Unsaved/>
    <dialog.ConfirmDialog/>
    <toasts.ToastList/>
  </main>
}

view Masthead() {
  <header class="masthead">
    <h1>"The Finch Song School"</h1>
    if school.current is none {
      <p>"Compose a song, and hear what the generations make of it."</p>
    }
    <div class="row">
      <ShelfButton/>
      <button class="small ghost" on.click={player.toggle_mute()}>
        <Icon name={if player.is_muted { icons.volume_x } else { icons.volume_2 }}/>
        if player.is_muted { "Unmute" } else { "Mute" }
      </button>
      if school.current is not none {
        <button class="small ghost" on.click={releasing.ask_first()}>
          <Icon name={icons.rotate_ccw}/>"Start over"
        </button>
      }
    </div>
  </header>
}

// Names each school on the page that a reload wouldn't bring back as it is.
view Unsaved() {
  reason = if shelf.is_blocked { "allows no storage" } else { "has no room" }

  <div class="unsaved" role="status">
    for place in 0..max_schools {
      if shelf.is_unsaved(place) and (place == shelf.shown or place == comparing.place) {
        <p>"{shelf.at(place).plaque.name} is unsaved: this browser {reason}."</p>
      }
    }
  </div>
}

view RefusedSave(place: Place) {
  <section class="panel" role="alert">
    <header>
      <p>"Your saved aviary couldn’t be read. Keep a copy before a new school takes its place."</p>
      <button class="small" on.click={shelf.download(place)}>
        <Icon name={icons.download}/>"Download it"
      </button>
    </header>
  </section>
}

// This stays until the branch has raised a brood of its own.
view GuessedPerches(newest: Size) {
  fork = school.plaque.fork else return

  if fork.has_perches or fork.generation != newest { return }
  <p class="panel" role="status">
    "The perches weren’t kept for generation {newest}. This brood has the same size and food, but the elders are all awake and everyone is on a free perch, so it may learn differently."
  </p>
}
