// Who is calling, and which rows they may reach. A statement takes each table from one of these
// functions, so a handler can't forget whose rows it may use.

import json { Json }
import keys
import sql { Row }
import time { Date }
import server/auth
import server/http { SignedIn, Staff }
import server/tables

// ## Callers

// The library knows a role by its position, and takes the last one for staff.
pub type Role = student | teacher | registrar
pub Role is Json
pub Role is Row

pub type Registrar = Staff<Text>

// The first migration adds this account.
const first_registrar_id = 1

data TokenOwner is Row { id: Int, role: Role }

// The first registrar's token is a setting. Every other is stored, as its hash.
pub fn sign_in(request: http.SignInRequest, registrar_token: keys.Key) -> auth.SignIn<Text> {
  proof = auth.verify_key("REGISTRAR_TOKEN", request.bearer(), registrar_token) catch e {
    return auth.key_unavailable(e)
  }

  if proof is not none {
    return auth.by_proof_lookup(proof, _ => :found("{first_registrar_id}", Int(Role.registrar)))
  }

  auth.by_hash(request.bearer(), hash => {
    owner = Accounts.whole().find_by_token<TokenOwner>("token_hash", hash) else return :unknown
    :found("{owner.id}", Int(owner.role))
  })
}

fn account_id(caller: SignedIn<Text>) -> Int {
  caller.id.to_int() else panic("sign_in names each caller by their account's number")
}

// ## Accounts

pub type Accounts {}

Accounts is tables.Shared {
  name = "account"
  fixed = ["role"]
}

// The first registrar is left out, so that changing the setting is enough to lock its old holder
// out of that account.
pub fn managed_accounts(_: Registrar) -> sql.Writable<Accounts, sql.Everyone> {
  Accounts.rows().where("id <> {first_registrar_id}")
}

// A teacher needs to find students in order to enroll them.
pub fn visible_accounts(caller: SignedIn<Text>) -> sql.Rows<Accounts> {
  everyone = Accounts.rows().read_only()
  match Role.all[caller.role] {
    :registrar => everyone
    :teacher => everyone.where("role = 'student' or id = {account_id(caller)}")
    :student => everyone.where("id = {account_id(caller)}")
  }
}

// ## Terms

pub data Term is Json, Row { id: Int, name: Text, starts_on: Date, ends_on: Date }

Term is tables.Shared {
  name = "term"
  fixed = ["starts_on", "ends_on"]
}

pub type Holidays {}
Holidays is tables.Shared { name = "holiday" }

pub fn terms() -> sql.Rows<Term> { Term.rows().read_only() }

pub fn holidays(term_id: Int) -> sql.Rows<Holidays> {
  Holidays.rows().where("term_id = {term_id}").read_only()
}

pub fn managed_terms(_: Registrar) -> sql.Writable<Term, sql.Everyone> { Term.rows() }
pub fn managed_holidays(_: Registrar) -> sql.Writable<Holidays, sql.Everyone> { Holidays.rows() }
