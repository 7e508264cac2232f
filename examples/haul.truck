bitrate 250000
limit 10%

#     name           sender  width  period  receivers
value engine_speed   engine  16     20ms    dash gearbox +logger
value torque         engine  8      20ms    gearbox
value brake_air      brakes  8      100ms   dash

message EEC1 engine 20ms
  field torque 16
  field engine_speed 24
message AIR1 brakes 100ms
  field brake_air 0

# The sensors that are being added.
value oil_pressure   engine  12     100ms   dash logger
value disc_temp      brakes  16     500ms   logger
value payload        struts  24     1s      dash
value strut_left     struts  16     50ms    logger
value strut_right    struts  16     50ms    logger
