// Who the villagers are. Their initials run from A to J, so a letter is enough to name one.
import ./sticks { Villager }

pub table Person | title: Str | trade: Str  | coat: Literal | skin: Literal | hair: Literal {
  ada            | "Ada"      | "baker"     | "#b8402f"     | "#f3c9a2"     | "#8a4a22"
  bram           | "Bram"     | "smith"     | "#3d5a80"     | "#b97d53"     | "#2a1d17"
  cora           | "Cora"     | "shepherd"  | "#47762f"     | "#f0bf98"     | "#c4602a"
  dunstan        | "Dunstan"  | "miller"    | "#96650f"     | "#f1c6a6"     | "#e6e0d2"
  edith          | "Edith"    | "weaver"    | "#7a4496"     | "#8d5a3b"     | "#231815"
  finn           | "Finn"     | "fisher"    | "#15767c"     | "#edbb94"     | "#b5541f"
  greta          | "Greta"    | "brewer"    | "#b03a6e"     | "#f6d2b0"     | "#e2b24c"
  hugh           | "Hugh"     | "friar"     | "#6b4a32"     | "#e9b48d"     | "#70625a"
  isolde         | "Isolde"   | "beekeeper" | "#b4560d"     | "#a96f47"     | "#31201a"
  jory           | "Jory"     | "fiddler"   | "#4a4fb5"     | "#e4ae84"     | "#47301f"
}

pub fn person(villager: Villager) -> Person { Person.all[villager] }

pub fn name_of(villager: Villager) -> Str { person(villager).title }

pub fn initial_of(villager: Villager) -> Str { name_of(villager).first_bytes(1) }

// What a villager is owed for. `earlier` is how many of their debts have been told already.
pub fn owed_for(creditor: Villager, earlier: Int) -> Str {
  choices = wares(person(creditor))
  choices[earlier % choices.size]
}

table wares(who: Person) -> [Str; 4] {
  :ada     => ["a month of rye loaves", "a wedding pie", "the buns that went missing", "a seed cake"]
  :bram    => ["a mended plow", "four horseshoes", "a lock, and then its key", "a bag of nails"]
  :cora    => ["a black fleece", "a ewe’s cheese", "the loan of a good dog", "a spring lamb"]
  :dunstan => ["two sacks of flour", "a day’s grinding", "the mill cat’s best kitten", "some bran"]
  :edith   => ["a winter cloak", "six yards of linen", "a much-darned stocking", "a blanket"]
  :finn    => ["a basket of eels", "a pike of disputed size", "a borrowed boat", "a dozen trout"]
  :greta   => ["a keg of brown ale", "a round for the whole room", "a broken jug", "a cider"]
  :hugh    => ["a love letter, in Latin", "a cure for warts", "a very short sermon", "six candles"]
  :isolde  => ["a crock of honey", "a flask of mead", "coaxing a swarm from the privy", "beeswax"]
  :jory    => ["a night of jigs", "a flattering ballad", "not singing the other ballad", "a lesson"]
}
