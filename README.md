# waybill

An HTTP service for a model railroad club. It routes cars by four-step waybills, keeps sidings from overfilling, and gives each train sole use of its track.
