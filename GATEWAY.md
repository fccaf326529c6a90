# A machine's gateway

This page is for whoever connects a machine to the keeper. [README.md](README.md) explains its terms, and [demo/gateway.py](demo/gateway.py) is an example.

Each `url` in shop.json has to answer three calls. They carry no credentials, so keep gateways on a trusted network. List each gateway once: a repeated URL is refused, but two host names for one gateway aren't noticed.

`GET /status` returns:

    {"grant": "night-1", "oil_grant": null, "in_use": false, "spindle_rpm": 0, "oil_kpa": 0,
     "odometers_mm": {"X": 81200, "Y": 40950},
     "command": {"id": "c1", "grant": "night-1", "state": "completed", "peak_kpa": 1500}}

- `grant` names the current permission for unattended motion, or is null. Each new permission needs a new name.
- `oil_grant` names the current permission for pulses during work. Null or absent means none. Each new permission needs a new name, which can't be empty. It's separate from `grant`, even if their names match. If it ends along with the job, a running pulse is canceled.
- A stop that's pressed while no command is running has to end both permissions, since the keeper can't otherwise see it. After a command is `stopped`, each needs a new name. The keeper bars the other kind's name in the first status that it sees with the stop, even if that name came after the stop.
- `in_use` is true while a person or a job has the machine. Odometers add up travel in both directions. All numbers are whole.
- `command` is the latest one that the machine began, if any. Its `state` is `running`, `completed`, `canceled` (by the keeper) or `stopped` (at the machine). `peak_kpa` is the highest oil pressure during a pulse.

`POST /start` begins one stage or one pulse, which the machine ends by itself after `seconds`. The gateway refuses it by an error status, such as 409, and has to do so while another command is running. An idle machine accepts only its current `grant`. One that's in use accepts only a pulse whose `grant` is its current `oil_grant`, and never a stage. The gateway has to show what it accepts in the status before it replies. A job pulse runs on if the job ends or `grant` changes, and neither it nor its cancel may disturb the job.

    {"id": "c1", "grant": "night-1", "motion": {"type": "pulse", "slide": "X", "seconds": 2}}
    {"id": "c2", "grant": "night-1", "motion": {"type": "stage", "rpm": 500, "seconds": 60}}

`POST /cancel`, with `{"id": "c2"}`, stops that command if it's running, and has it refused if it arrives later. It succeeds for any id.
