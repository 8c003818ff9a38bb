// Mails the one-time codes with which people choose a password.
import settings
import smtp
import server/config
import server/mail
import server/members_sql
import server/password_reset

// Nobody can join or recover a password without mail, so main calls this before it serves.
pub fn check_settings() {
  _ = relay()
  _ = sender()
}

// Runs until the server stops.
pub fn send_codes(accounts: members_sql.Accounts) {
  from = sender()
  with mail.Transport = relay() {
    password_reset.mail_codes(
      from.as_str(),
      accounts,
      code => letter("Someone asked to reset your password.", code, "an hour"),
      subject: "Reset your password for the box log",
      invitation_text: code => letter(
        "The archivist has invited you to list boxes.",
        code,
        "a week",
      ),
      invitation_subject: "You're invited to the box log",
    )
  }
}

fn letter(opening: Str, code: Str, lifetime: Str) -> Text {
  """
    {opening} Use this code within {lifetime} to choose a password. It works once.

    Code: {code}

    If you didn't expect this mail, ignore it.
    """
}

fn relay() -> mail.Relay {
  if settings.has("SMTP_LOGIN") { return mail.relay("SMTP").with_login_from_env("SMTP_LOGIN") }
  mail.relay("SMTP")
}

fn sender() -> smtp.Address {
  address = Env.get("MAIL_FROM") else fail config.invalid("MAIL_FROM", "it isn't set")
  smtp.Address.parse(address) else fail config.invalid("MAIL_FROM", "it isn't an email address")
}
