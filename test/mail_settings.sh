#!/bin/sh
# Checks what README.md says of a server that's put online with no mail relay. It still listens only
# on the loopback address, as it would behind a proxy.
PYTHONPATH="$(dirname "$0")" exec python3 -B - <<'END'
import built_server


def refusal_to_invite(server):
    return built_server.refusal_of(
        lambda: server.call("people/invite", name="Lan", email="lan@example.com", role="potter")
    )


# A link in the log would let whoever reads it take a potter's account, and so their recipes.
online = {"STET_BEHIND_PROXY": "none", "HOSTS": "glazes.example"}
for settings in [online, online | {"SMTP": "log"}]:
    with built_server.as_keeper(**settings) as server:
        refusal = refusal_to_invite(server)
        assert refusal == (403, "This site can't send email yet."), (settings, refusal)
        server.wait_until(lambda: "mail can't be sent" in server.log(), "The log doesn't say why.")
        assert "/reset#" not in server.log(), settings

with built_server.as_keeper(SMTP="log") as server:
    assert refusal_to_invite(server) is None
    server.wait_until(lambda: f"{server.site}/reset#" in server.log(), "The link wasn't printed.")
END
