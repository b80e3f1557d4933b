stet 55 sha384:26ddffcae810c9e652173bd82c143449b901fbec22662ef3d37be99e9c436ea6b13803723d2f2c6d0cbd96cded67af8a

// The game uses no file but its save, and no hosts or other programs.
limits src/main.stet
  may edit $--save

  // The pages can't remake the weather from the seed, or play a night on a copy to see it early.
  only src/expedition may use src/summer.make_weather, src/forecast.forecast_summer
  only src/session may use src/expedition.Expedition.new, src/expedition.Expedition.pass_night
  only src/main may use src/session.Session.new
  only src/save_file may use src/saved.decode
  only src/main may use src/save_file.open
