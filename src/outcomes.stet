// What should come of each of the player's actions. `Hive.play` is proved to agree with this.
part of hive

spec type Outcome = done(Deed) | refused(Refusal)

spec fn outcome(wax: Comb, here: Place, now: Turn, action: Action) -> Outcome {
  if now == autumn { return :refused(:season_over) }

  match action {
    :wait => :done(:waited)
    :walk(direction) => {
      next = hex.step(here, direction) else return :refused(:edge)
      :done(if wax.is_free(next) { :walked } else { :squeezed_past })
    }
    :taste => if hex.neighbors(here).any(place => wax.role_at(place) is some(:waiting(_))) {
      :done(:tasted)
    } else {
      :refused(:no_forager)
    }
    :unload(giver) => {
      if hex.distance(here, giver) != 1 { return :refused(:no_forager) }
      some(Bee { role: :waiting(arrival), load: some(load) }) =
        wax.spots[giver].bee else return :refused(:no_forager)
      if wax.carried_at(here) is not none { return :refused(:already_laden) }
      :done(:unloaded(load, forager.decide(now - arrival.landed_at, load.sweetness)))
    }
    :store => {
      load = wax.carried_at(here) else return :refused(:not_laden)
      match comb.zone_of(here) {
        :floor => :refused(:on_floor)
        :brood => :refused(:on_brood)
        :storage if wax.spots[here].stored is not none => :refused(:cell_in_use)
        :storage => :done(:stored(load))
      }
    }
  }
}

// Neither a refusal nor the news of an action gives away anything that's more than a step away.
pub proof fn only_what_is_near_decides(
  one: Comb,
  other: Comb,
  here: Place,
  now: Turn,
  action: Action,
) {
  require every place: Place {
    if hex.distance(here, place) <= 1 { one.spots[place] == other.spots[place] }
  }

  claim outcome(one, here, now, action) == outcome(other, here, now, action)
}
