// The show that the address holds, if any. This file can reach neither the floor nor the shelf.
import router
import ./rules/keepsake { Keepsake }
import ./rules/link { Welcome, welcome_for }

// It isn't decoded, so that a "%" counts as damage like any other character.
pub live link: Text = router.url.cut('#').1 else ""

live welcome: Welcome? = if @link.is_empty() { none } else { welcome_for(@link) }

// The visitor has set the tuning switch so, on this visit.
var switched: Bool? = none

// It has the tuning switch as the visitor has left it.
pub live keepsake: Keepsake? = if @welcome is some(:visit(sent)) {
  Keepsake { ..sent, is_tuned: @switched else sent.is_tuned }
} else {
  none
}

pub live is_on = @keepsake is not none
pub live refusal: Text? = if @welcome is some(:refused(reason)) { reason } else { none }

task forget_the_switch {
  restart on @link

  @switched = none
}

pub fn set_tuned(is_tuned: Bool) { @switched = is_tuned }

pub fn drop_link() {
  router.replace(Href.on_this_site(router.url.cut('#').0) else "/")
}
