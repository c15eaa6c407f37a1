.portion { display: inline-block }
