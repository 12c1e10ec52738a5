Ϊ"$ΡΤ0FΨ.8Ω―–‚Pϊ.hλ&ΌuZ_χικφ‰ώK