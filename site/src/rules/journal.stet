// What the player has discovered. It outlasts the pets that it came from.
import json { Json }
import ./form { Form }
import ./pet { Day, Pet }
import ./stickers { Sticker }

// `met` has each form that a pet has had, and `birthdays` each one that a pet has had a birthday
// in. Both are in the order of discovery.
pub type Journal { pub readonly met: Set<Form> = Set(), pub readonly birthdays: Set<Form> = Set() }

pub Journal is Json

pub fn Journal.new() -> Journal { Journal {} }

// Notes a pet's form, and the birthday that led to it, if that's what did.
pub fn Journal.note(edit self, pet: Pet) {
  claim every form: Form { @met.has(form) == ((old @met).has(form) or form == pet.form) }
  claim every form: Form {
    @birthdays.has(form) == ((old @birthdays).has(form) or had_birthday_as(pet, form))
  }

  @met.add(pet.form)
  if pet.past.last() is some(day) and day.meal == :cake { @birthdays.add(day.form) }
}

// Last night, the pet had this form and ate cake.
pub spec fn had_birthday_as(pet: Pet, form: Form) -> Bool {
  pet.past.last() == Day { form, meal: :cake }
}

// The form that earned a sticker, which is the first one met that fits it.
pub fn Journal.earner(self, sticker: Sticker) -> Form? {
  claim if result is some(form) { @met.has(form) and sticker.fits(form) }
  claim if result is none {
    every form in @met { not sticker.fits(form) }
  }

  for form in @met {
    if sticker.fits(form) { return form }
  }

  none
}

pub fn Journal.stickers(self) -> List<Sticker> {
  claim every sticker: Sticker {
    result.has(sticker) == any form in @met { sticker.fits(form) }
  }

  Sticker.all.filter(sticker => @earner(sticker) is not none)
}

// The stickers that are still missing, and that meeting this form would earn.
pub fn Journal.would_earn(self, form: Form) -> List<Sticker> {
  claim every sticker: Sticker {
    result.has(sticker) == (sticker.fits(form) and every known in @met { not sticker.fits(known) })
  }

  Sticker.all.filter(sticker => sticker.fits(form) and @earner(sticker) is none)
}
