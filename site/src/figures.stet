// The people, drawn in a box that's 60 wide and 90 high, with the head centered at (30, 28).
import ./cast { Person, initial_of, person }
import ./sticks { Villager }

pub view Figure(villager: Villager) {
  <svg viewBox="0 0 60 90" aria-hidden="true">
    <ellipse cx="30" cy="86" rx="20" ry="4" fill="#0005"/>
    <path d="M18 86q0-7 6-7t5 7zM31 86q-1-7 5-7t6 7z" fill="#2b1c14"/>
    <Body villager={villager}/>
    <path d="M13 71h34l.6 4H12.4z" fill="#0004"/>
    <circle cx="10" cy="68" r="3.6" fill={person(villager).skin}/>
    <circle cx="50" cy="68" r="3.6" fill={person(villager).skin}/>
    <text x="30" y="66" text-anchor="middle" font-size="18" font-weight="700" fill="#fff6e0">
      {initial_of(villager)}
    </text>
  </svg>
}

pub view Portrait(villager: Villager) {
  <svg viewBox="4 1 52 52" aria-hidden="true"><Body villager={villager}/></svg>
}

view Body(villager: Villager) {
  live who = person(villager)

  <path d="M30 40c-13 0-20 8-23 26l6 1-2 15h38l-2-15 6-1c-3-18-10-26-23-26z" fill={@who.coat}/>
  <path d="M22 41q8 8 16 0z" fill="#f6ead0"/>
  <BehindHead who={@who}/>
  <circle cx="30" cy="28" r="13" fill={@who.skin}/>
  <Headwear who={@who}/>
  <Face/>
}

view Face() {
  <circle cx="25" cy="29" r="1.5" fill="#2b1c14"/>
  <circle cx="35" cy="29" r="1.5" fill="#2b1c14"/>
  <circle cx="21.5" cy="33" r="2.2" fill="#e2604a44"/>
  <circle cx="38.5" cy="33" r="2.2" fill="#e2604a44"/>
  <path
    d="M27 35q3 2.5 6 0"
    fill="none"
    stroke="#7a2f22"
    stroke-width="1.3"
    stroke-linecap="round"
  />
}

view BehindHead(who: Person) {
  match who {
    :ada => <circle cx="30" cy="29" r="15" fill={who.hair}/>
    :cora => <path
      d="M30 6C17 12 12 22 13 33q2 12 17 13 15-1 17-13c1-11-4-21-17-27z"
      fill="#355a22"
    />
    :edith => <circle cx="30" cy="11" r="7" fill={who.hair}/>
    :greta => <path
      d="M17 26q-4 10-2 24M43 26q4 10 2 24"
      fill="none"
      stroke={who.hair}
      stroke-width="6"
      stroke-linecap="round"
    />
    :isolde => <path d="M15 22q-4 14-1 22h32q3-8-1-22z" fill={who.hair}/>
    :hugh => <ellipse cx="30" cy="41" rx="16" ry="6" fill="#4f3523"/>
    else => <circle cx="30" cy="27" r="14" fill={who.hair}/>
  }
}

view Headwear(who: Person) {
  match who {
    :ada => <path
      d="M18 22v-6c-8-5-1-14 6-10 3-6 10-6 12 0 7-4 14 5 6 10v6q-12-4-24 0z"
      fill="#fffaf0"
    />
    :bram => {
      <path d="M17 30q0 17 13 17t13-17q-4 6-8 3h-10q-4 3-8-3z" fill={who.hair}/>
      <path d="M16 24q1-12 14-12t14 12q-14-5-28 0z" fill="#56606b"/>
      <ellipse cx="30" cy="35.5" rx="4.5" ry="2.5" fill={who.skin}/>
    }
    :cora => <path d="M17 28q0-14 13-14t13 14q-8-2-11-8-5 7-15 8z" fill={who.hair}/>
    :dunstan => {
      <path d="M16 23q0-14 16-14 15 0 19 16l-7-3q-14-4-28 1z" fill="#d9c9a3"/>
      <circle cx="51" cy="26" r="3" fill="#fffaf0"/>
      <path d="M30 32q-6-2-9 4 6 1 9-2 3 3 9 2-3-6-9-4z" fill="#fffaf0"/>
    }
    :edith => {
      <path d="M16.5 29q-1-15 13.5-15t13.5 15q-9-3-13.5-9-4.5 6-13.5 9z" fill={who.hair}/>
      <path d="M20 6l21 8" stroke="#e9c46a" stroke-width="1.8" stroke-linecap="round"/>
    }
    :finn => <path d="M18 19q1-11 12-11t12 11l7 7q-19-8-38 0z" fill="#e9b934"/>
    :greta => {
      <path d="M17 28q0-13 13-13t13 13q-9-2-13-7-4 5-13 7z" fill={who.hair}/>
      <path d="M16 23q2-12 14-12t14 12q-14-10-28 0z" fill="#f4dfe6"/>
    }
    :hugh => <path
      d="M17 27q1-6 13-6t13 6"
      fill="none"
      stroke={who.hair}
      stroke-width="4"
      stroke-linecap="round"
    />
    :isolde => {
      <ellipse cx="30" cy="20" rx="22" ry="4.5" fill="#dcb861"/>
      <path d="M19 19q1-12 11-12t11 12z" fill="#ebcd7f"/>
      <path d="M19.5 17h21" stroke={who.coat} stroke-width="2.5"/>
    }
    :jory => {
      <path d="M36 15q5-13 17-12-3 11-17 12z" fill="#e0533d"/>
      <path d="M13 23q7-14 22-12 8 2 9 12-15-5-31 0z" fill="#30348a"/>
    }
  }
}

pub view Clerk() {
  <svg viewBox="0 0 60 90" aria-hidden="true">
    <path d="M30 40c-13 0-19 8-21 26l2 20h38l2-20c-2-18-8-26-21-26z" fill="#26222c"/>
    <path d="M25 41h10l1 10-6-3-6 3z" fill="#fffaf0"/>
    <circle cx="30" cy="28" r="14.5" fill="#b9b4ad"/>
    <circle cx="30" cy="28" r="13" fill="#ecc5a3"/>
    <path d="M16 22l-2-11q16-7 32 0l-2 11q-14-5-28 0z" fill="#26222c"/>
    <g fill="none" stroke="#4a3524" stroke-width="1.1" stroke-linecap="round">
      <circle cx="24.5" cy="29" r="4"/>
      <circle cx="35.5" cy="29" r="4"/>
      <path d="M23 29.5h3m2.5-.5h3m2.5.5h3M27.5 36.5h5"/>
    </g>
    <path d="M26 66h8v20h9v4H17v-4h9z" fill="#6a4325"/>
    <path d="M8 58h44l3 10H5z" fill="#8a5a30"/>
    <path d="M14 56q9-3 16 1 7-4 16-1l2 8q-10-2-18 1-8-3-18-1z" fill="#f6ead0"/>
    <path d="M44 58q1-13 11-18-1 12-11 18z" fill="#fffaf0"/>
  </svg>
}

pub view Innkeeper() {
  <svg viewBox="4 3 52 52" role="img" aria-label="The innkeeper says">
    <path d="M30 40c-13 0-20 8-23 26h46c-3-18-10-26-23-26z" fill="#5b2a3c"/>
    <path d="M21 44h18v12H21z" fill="#fffaf0"/>
    <circle cx="30" cy="12" r="6.5" fill="#aaa49d"/>
    <circle cx="30" cy="28" r="13" fill="#e3ad85"/>
    <path d="M16.5 29q-1-15 13.5-15t13.5 15q-9-3-13.5-9-4.5 6-13.5 9z" fill="#bdb8b1"/>
    <path d="M16.5 33v3m27-3v3" stroke="#d9a441" stroke-width="2.4" stroke-linecap="round"/>
    <Face/>
  </svg>
}
