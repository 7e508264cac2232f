ACCEPTABLE: the bus load is 5.12%, within the limit of 10.00%.

Receivers that need new software:
  dash, to read oil_pressure payload
  logger, to read engine_speed oil_pressure disc_temp strut_left strut_right
Senders that need new software: brakes engine struts

EEC1 from engine every 20ms, load 3.20% (in service)
  bits 0-11   oil_pressure  needs 100ms  new
  bits 16-23  torque        needs 20ms   in service
  bits 24-39  engine_speed  needs 20ms   in service

AIR1 from brakes every 100ms, load 0.64% (in service)
  bits 0-7   brake_air  needs 100ms  in service
  bits 8-23  disc_temp  needs 500ms  new

struts.1 from struts every 50ms, load 1.28% (new)
  bits 0-23   payload      needs 1000ms  new
  bits 24-39  strut_left   needs 50ms    new
  bits 40-55  strut_right  needs 50ms    new
