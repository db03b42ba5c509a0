// The buttons, by which the toy can be played without a pointer.
import icons { Icon }
import ../booster { Side }
import ../current
import ../mischief
import ../sea { Weather }
import ../sound
import ../tank { Baffles, max_baffles }
import ../toy/clock
import ../toy/land_now
import ../toy/player
import ./help

pub view Dock() {
  live world = current.flight.world

  <div class="dock">
    <Group title="Poke">
      <Arrows verb="Poke" on.press={player.pester(mischief.nose_poke(value))}/>
    </Group>
    <Group title="Tug"><Arrows verb="Tug" on.press={player.tug(value)}/></Group>
    <Group title="Weight">
      <WeightButton leg={:left}/>
      <WeightButton leg={none}/>
      <WeightButton leg={:right}/>
    </Group>
    <Group title="Baffles">
      <BaffleButtons chosen={@world.tank.baffles} on.press={player.fit_baffles(value)}/>
    </Group>
    <Group title="Sea">
      for weather in Weather.all {
        <button aria-pressed={@world.sea.weather == weather} on.click={player.set_weather(weather)}>
          {weather.label}
        </button>
      }
    </Group>
  </div>
}

view Group(title: Str, children: view()) {
  <fieldset><legend>{title}</legend><div class="keys">children()</div></fieldset>
}

view Arrows(verb: Str, on.press: Side) {
  <button aria-label="{verb} left" on.click={on.press(:left)}>
    <Icon name={icons.arrow_left}/>
  </button>
  <button aria-label="{verb} right" on.click={on.press(:right)}>
    <Icon name={icons.arrow_right}/>
  </button>
}

view WeightButton(leg: Side?) {
  <button
    aria-pressed={current.flight.world.weighted_leg() == leg}
    on.click={player.pester(:hang(leg))}
  >
    {leg?.label else "None"}
  </button>
}

view BaffleButtons(chosen: Baffles, on.press: Baffles, whose: Str = "") {
  for count in 0..=max_baffles {
    <button
      aria-label="{count.with_noun("baffle", "baffles")}{whose}"
      aria-pressed={chosen == count}
      on.click={on.press(count)}
    >
      "{count}"
    </button>
  }
}

pub view GhostButton() {
  <button
    class="ghost-switch"
    aria-pressed={current.race.ghost is not none}
    on.click={player.toggle_ghost()}
  >
    <Icon name={icons.ghost}/>"Ghost"
  </button>
}

pub view LandNowButton() {
  <button
    class="land-now"
    aria-pressed={land_now.is_under_way}
    disabled={not land_now.is_available}
    on.click={land_now.press()}
  >
    <Icon name={icons.fast_forward}/>"Land now"
  </button>
}

pub view GhostBaffles(chosen: Baffles) {
  <div class="ghost-baffles">
    <span>"Ghost’s baffles"</span>
    <BaffleButtons chosen={chosen} whose=" for the ghost" on.press={player.fit_ghost(value)}/>
  </div>
}

pub view Toolbar() {
  <div class="tools">
    <Tool
      label="Slow motion"
      icon={icons.snail}
      is_on={clock.is_slow}
      on.press={clock.toggle_slow()}
    />
    <Tool label="Pause" icon={icons.pause} is_on={clock.is_paused} on.press={clock.toggle_pause()}/>
    <Tool
      label="Sound"
      icon={if sound.is_on { icons.volume_2 } else { icons.volume_x }}
      is_on={sound.is_on}
      on.press={sound.toggle()}
    />
    <Tool label="How it works" icon={icons.info} is_on={none} on.press={help.open()}/>
  </div>
}

view Tool(label: Str, icon: icons.Drawing, is_on: Bool?, on.press) {
  <button aria-label={label} data-tip={label} aria-pressed={is_on} on.click={on.press()}>
    <Icon name={icon}/>
  </button>
}
