// The list of stunts, with a tick on each that's been done.
import icons { Icon }
import ../stunts { Stunt }
import ../trophies

pub view StuntList() {
  <section aria-label="Stunts">
    <h2>"Stunts" <span id="stunt-count">"{trophies.earned.size} of {Stunt.all.size}"</span></h2>
    <ul class="stunts">
      for stunt in Stunt.all {
        is_earned = trophies.earned.has(stunt)
        <li class.earned={is_earned}>
          <b>
            {stunt.title}
            if is_earned { <Icon name={icons.check} role="img" aria-label="done"/> }
          </b>
          <small>{stunt.task}</small>
        </li>
      }
    </ul>
  </section>
}
